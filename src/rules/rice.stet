// Amounts of rice, which are whole grams, and the age groups that they're worked out from.
import json { Json }
import sql { Row }

pub type Portion = Int where 1 <= it <= 1_000

// The grams in one child's lunch.
pub data Portions is Json, Row {
  pre_primary: Portion,
  lower_primary: Portion,
  upper_primary: Portion,
}
