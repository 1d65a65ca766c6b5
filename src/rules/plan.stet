// The lunches that a school's rice still has to feed. Nothing here knows how much rice was used or
// is left, so neither can change a portion.
import json { Json }
import time { Date }
import ./calendar { Calendar, days_after }
import ./rice { Children, Grams, Headcount, Portions, Settings }

pub data Lunch is Json { day: Date, grams: Grams }

// The plan goes by this many days of meals, so that one thin day doesn't lower it.
pub const recent_days = 5

pub data Plan {
  school: Int,
  roll: Children,
  joined_on: Date,

  // Those of the latest `recent_days` that had any, in any order.
  recent_meals: List<Children>,

  // The latest day whose rice use has been entered.
  last_use: Date?,

  // The days still to be fed that have a row, each with its allowance. The cook has skipped them,
  // or they have only meals or a loss. src/pending_days.stet says how they're kept.
  pending_days: Map<Date, Grams>,
}

// Absences never take the plan below the roll, but more children than the roll raise it.
pub fn Plan.children(self) -> Children {
  claim every portions: Portions { rice.allowance(result, portions) == @full_lunch(portions) }

  Children {
    pre_primary: @most_in(children => children.pre_primary),
    lower_primary: @most_in(children => children.lower_primary),
    upper_primary: @most_in(children => children.upper_primary),
  }
}

fn Plan.most_in(self, age_group: fn(Children) -> Headcount) -> Headcount {
  max(age_group(@roll), @recent_meals.map(meals => age_group(meals)).max() else 0)
}

spec fn most(roll: Int, totals: [Headcount]) -> Int { max(roll, totals.max() else roll) }

// A whole portion for each child. An age group has its roll or its largest recent total, whichever
// is more.
spec fn Plan.full_lunch(self, portions: Portions) -> Int {
  most(@roll.pre_primary, @recent_meals.map(each => each.pre_primary)) * portions.pre_primary
    + most(@roll.lower_primary, @recent_meals.map(each => each.lower_primary))
      * portions.lower_primary
    + most(@roll.upper_primary, @recent_meals.map(each => each.upper_primary))
      * portions.upper_primary
}

fn Plan.planned_grams(self, portions: Settings, day: Date) -> Grams {
  claim result == @full_lunch(portions.on(day))

  // There's a whole portion for every child on the roll, and for every one who was fed on a recent
  // day.
  claim result >= rice.allowance(@roll, portions.on(day))
  claim every meals in @recent_meals { result >= rice.allowance(meals, portions.on(day)) }

  rice.allowance(@children(), portions.on(day))
}

// A lorry may come after lunch, so its rice is for the days after.
pub fn Plan.delivery_grams(
  self,
  calendar: Calendar,
  portions: Settings,
  due_on: Date,
  through: Date,
) -> Grams {
  proved require calendar.knows(@school, due_on, through)
  claim result
    == due_on.through(through)
      .filter(day => day > due_on and calendar.has_lunch(@school, day))
      .sum(day => @full_lunch(portions.on(day)))

  due_on.through(through)
    .filter(day => day > due_on and calendar.has_lunch(@school, day))
    .sum(day => @planned_grams(portions, day))
}

// Entering use only changes which days are still to be fed, and a delivery's size ignores those.
pub proof fn use_never_cuts_a_delivery(
  a: Plan,
  b: Plan,
  calendar: Calendar,
  portions: Settings,
  due_on: Date,
  through: Date,
) {
  require a.school == b.school and a.roll == b.roll and a.recent_meals == b.recent_meals
  require calendar.knows(a.school, due_on, through)

  claim a.delivery_grams(calendar, portions, due_on, through)
    == b.delivery_grams(calendar, portions, due_on, through)
}

// Whether that day's rice isn't in the books yet. That includes a past lunch that the cook hasn't
// entered, since its rice is no longer there. A day that's off the calendar needs to have had
// meals.
pub spec fn Plan.has_to_feed(self, calendar: Calendar, day: Date) -> Bool {
  (@pending_days.get(day) else 0) > 0
    or ((@pending_days.has(day) or @is_open(day)) and calendar.has_lunch(@school, day))
}

spec fn Plan.is_open(self, day: Date) -> Bool {
  if @last_use is some(last) { day > last } else { day >= @joined_on }
}

// No rice use has been entered for this day or any after it.
pub fn Plan.open_from(self) -> Date {
  claim every day: Date { (day >= result) == @is_open(day) }

  days_after(@last_use else return @joined_on, 1)
}

// No earlier day can have a lunch that's still to be fed.
pub fn Plan.first_day(self) -> Date {
  claim every day: Date {
    if @pending_days.has(day) or @is_open(day) { result <= day }
  }

  from = @open_from()
  @pending_days.keys().filter(day => day < from).min() else from
}

// Returns the lunches that an entry of use for `day` passes over, which have to be kept as pending.
pub fn Plan.skipped_by(self, calendar: Calendar, day: Date) -> List<Date> {
  proved require calendar.knows(@school, @open_from(), day)
  claim every each: Date {
    result.has(each)
      == (each < day and @has_to_feed(calendar, each) and not @pending_days.has(each))
  }

  calendar.lunch_days(@school, @open_from(), day)
    .filter(each => each < day and not @pending_days.has(each))
}

// Entering one day's use takes that day off the plan, and no other, however many days it passes
// over. `after` is the plan once the entry and the skipped days have been saved.
pub proof fn an_entry_hides_no_other_lunch(
  before: Plan,
  after: Plan,
  calendar: Calendar,
  day: Date,
) {
  require calendar.knows(before.school, before.open_from(), day) and before.joined_on <= day
  require after.school == before.school
  require after.last_use == if before.last_use is some(last) and last > day { last } else { day }
  require every each: Date {
    after.pending_days.has(each)
      == (each != day
        and (before.pending_days.has(each) or before.skipped_by(calendar, day).has(each)))
  }

  require every each: Date {
    each == day or (after.pending_days.get(each) else 0) == (before.pending_days.get(each) else 0)
  }

  claim every each: Date {
    after.has_to_feed(calendar, each) == (each != day and before.has_to_feed(calendar, each))
  }
}

fn Plan.takes_rice(self, calendar: Calendar, day: Date) -> Bool {
  (@pending_days.get(day) else 0) > 0 or calendar.has_lunch(@school, day)
}

fn Plan.days_to_feed(self, calendar: Calendar, through: Date) -> List<Date> {
  proved require calendar.knows(@school, @first_day(), through)
  claim every day: Date {
    if day <= through and @has_to_feed(calendar, day) { result.has(day) }
  }

  claim every day in result { @has_to_feed(calendar, day) }
  claim every at in 1..result.size { result[at - 1] < result[at] }

  from = @open_from()
  skipped = @pending_days.keys().filter(day => day < from and @takes_rice(calendar, day)).sorted()
  days = from.through(through)
  open = days.filter(day => @takes_rice(calendar, day))
  prove every j in 0..days.size {
    every i in 0..j { days[i] < days[j] }
  }

  prove every j in 0..open.size {
    every i in 0..j { open[i] < open[j] }
  }

  prove every j in 0..skipped.size {
    every i in 0..j { skipped[i] != skipped[j] }
  }

  prove every at in 1..skipped.size { skipped[at - 1] < skipped[at] }
  prove every day in skipped { day < from }
  prove every day in open { day >= from }
  skipped + open
}

pub fn Plan.lunches(self, calendar: Calendar, portions: Settings, through: Date) -> List<Lunch> {
  proved require calendar.knows(@school, @first_day(), through)

  // Each is a lunch that's still to be fed, and they're in order, so none counts twice.
  claim every lunch in result { @has_to_feed(calendar, lunch.day) }
  claim every at in 1..result.size { result[at - 1].day < result[at].day }

  // No lunch is left out, and none is planned short.
  claim every day: Date {
    if day <= through and @has_to_feed(calendar, day) { result.any(lunch => lunch.day == day) }
  }

  claim every lunch in result { lunch.grams >= rice.allowance(@roll, portions.on(lunch.day)) }
  claim every lunch in result {
    lunch.grams == max(@full_lunch(portions.on(lunch.day)), @pending_days.get(lunch.day) else 0)
  }

  @days_to_feed(calendar, through).map(day => Lunch {
    day,
    grams: max(@planned_grams(portions, day), @pending_days.get(day) else 0),
  })
}
