// Amounts of rice, which are whole grams, and the age groups that they're worked out from.
import json { Json }
import sql { Row }

pub type Grams = Int where 0 <= it

// One weighing that a person enters, which is at most 100 tonnes.
pub type Weight = Int where 0 <= it <= 100_000_000

pub type Portion = Int where 1 <= it <= 1_000

// The grams in one child's lunch.
pub data Portions is Json, Row {
  pre_primary: Portion,
  lower_primary: Portion,
  upper_primary: Portion,
}

// Far more than any school has in one age group.
pub type Headcount = Int where 0 <= it <= 10_000

// A school's roll, or the meals that it served on one day.
pub data Children is Json, Row {
  pre_primary: Headcount,
  lower_primary: Headcount,
  upper_primary: Headcount,
}
