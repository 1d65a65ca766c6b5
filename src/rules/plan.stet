// The lunches that a school's rice still has to feed. Nothing here knows how much rice was used or
// is left, so neither can change a portion.
import json { Json }
import time { Date }
import ./calendar { Calendar }
import ./rice { Children, Grams, Portions, Settings }

pub data Lunch is Json { day: Date, grams: Grams }

pub data Plan {
  school: Int,
  roll: Children,
  latest_meals: Children?,

  // No rice use has been entered for this day or any after it.
  open_from: Date,

  // Days that the cook has skipped, or that have only meals so far, each with its allowance.
  waiting: Map<Date, Grams>,
}

// Absences never lower the plan, but more children than the roll raise it.
fn Plan.children(self) -> Children {
  meals = @latest_meals else return @roll
  Children {
    pre_primary: max(@roll.pre_primary, meals.pre_primary),
    lower_primary: max(@roll.lower_primary, meals.lower_primary),
    upper_primary: max(@roll.upper_primary, meals.upper_primary),
  }
}

// A whole portion for each child. An age group has its roll or its latest meals, whichever is more.
spec fn Plan.full_lunch(self, portions: Portions) -> Int {
  meals = @latest_meals else @roll
  max(@roll.pre_primary, meals.pre_primary) * portions.pre_primary
    + max(@roll.lower_primary, meals.lower_primary) * portions.lower_primary
    + max(@roll.upper_primary, meals.upper_primary) * portions.upper_primary
}

fn Plan.planned_grams(self, portions: Settings, day: Date) -> Grams {
  claim result == @full_lunch(portions.on(day))

  // There's a whole portion for every child on the roll, and for every one who was last fed.
  claim result >= rice.allowance(@roll, portions.on(day))
  claim if @latest_meals is some(meals) { result >= rice.allowance(meals, portions.on(day)) }

  rice.allowance(@children(), portions.on(day))
}

// A lorry may come after lunch, so its rice is for the days after.
pub fn Plan.delivery_grams(
  self,
  calendar: Calendar,
  portions: Settings,
  due_on: Date,
  through: Date,
) -> Grams {
  claim result
    == due_on.through(through)
      .filter(day => day > due_on and calendar.has_lunch(@school, day))
      .sum(day => @full_lunch(portions.on(day)))

  due_on.through(through)
    .filter(day => day > due_on and calendar.has_lunch(@school, day))
    .sum(day => @planned_grams(portions, day))
}

// Entering use only changes which days are still to be fed, and a delivery's size ignores those.
pub proof fn use_never_cuts_a_delivery(
  a: Plan,
  b: Plan,
  calendar: Calendar,
  portions: Settings,
  due_on: Date,
  through: Date,
) {
  require a.school == b.school and a.roll == b.roll and a.latest_meals == b.latest_meals

  claim a.delivery_grams(calendar, portions, due_on, through)
    == b.delivery_grams(calendar, portions, due_on, through)
}

// Returns the days whose rice isn't in the books yet, in order. That includes past lunches that the
// cook hasn't entered, since their rice is no longer there.
fn Plan.days_to_feed(self, calendar: Calendar, through: Date) -> List<Date> {
  claim every day: Date {
    if day <= through and @has_to_feed(calendar, day) { result.has(day) }
  }

  skipped = @waiting.keys().filter(day => day < @open_from).sorted()
  open =
    @open_from.through(through).filter(day => @waiting.has(day) or calendar.has_lunch(@school, day))
  skipped + open
}

spec fn Plan.has_to_feed(self, calendar: Calendar, day: Date) -> Bool {
  @waiting.has(day) or (@open_from <= day and calendar.has_lunch(@school, day))
}

pub fn Plan.lunches(self, calendar: Calendar, portions: Settings, through: Date) -> List<Lunch> {
  // No lunch is left out, and none is planned short.
  claim every day: Date {
    if day <= through and @has_to_feed(calendar, day) { result.any(lunch => lunch.day == day) }
  }

  claim every lunch in result { lunch.grams >= rice.allowance(@roll, portions.on(lunch.day)) }
  claim every lunch in result {
    lunch.grams == max(@full_lunch(portions.on(lunch.day)), @waiting.get(lunch.day) else 0)
  }

  @days_to_feed(calendar, through)
    .map(day => Lunch { day, grams: max(@planned_grams(portions, day), @waiting.get(day) else 0) })
}
