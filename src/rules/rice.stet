// Amounts of rice, which are whole grams, and the age groups that they're worked out from.
import json { Json }
import sql { Row }
import time { Date }

pub type Grams = Int where 0 <= it

// One weighing that a person enters, which is at most 100 tonnes.
pub type Weight = Int where 0 <= it <= 100_000_000

pub type Portion = Int where 1 <= it <= 1_000

// The grams in one child's lunch.
pub data Portions is Json, Row {
  pre_primary: Portion,
  lower_primary: Portion,
  upper_primary: Portion,
}

// Far more than any school has in one age group.
pub type Headcount = Int where 0 <= it <= 10_000

// A school's roll, or the meals that it served on one day.
pub data Children is Json, Row {
  pre_primary: Headcount,
  lower_primary: Headcount,
  upper_primary: Headcount,
}

pub fn allowance(children: Children, portions: Portions) -> Grams {
  // Each child gets the whole portion for their age.
  claim result
    == children.pre_primary * portions.pre_primary
      + children.lower_primary * portions.lower_primary
      + children.upper_primary * portions.upper_primary
  claim never panics

  children.pre_primary * portions.pre_primary
    + children.lower_primary * portions.lower_primary
    + children.upper_primary * portions.upper_primary
}

pub fn above_allowance(used: Grams, allowed: Grams) -> Grams {
  claim (result > 0) == (used > allowed)
  claim if result > 0 { allowed + result == used }

  max(used - allowed, 0)
}

pub data Setting is Json, Row { starts_on: Date, grams: Portions }

// Every setting of the portions, in any order. Each holds until the next one starts.
pub data Settings { all: List<Setting> }

pub fn Settings.on(self, day: Date) -> Portions {
  // These portions have started by that day, and none that start later have.
  claim any setting in @all {
    setting.grams == result and setting.starts_on <= day and every other in @all {
      other.starts_on <= setting.starts_on or other.starts_on > day
    }
  }

  latest = @all.filter(setting => setting.starts_on <= day).max_by(setting => setting.starts_on)
    else panic("a school can only join once there are portions")
  latest.grams
}
