// How the database keeps the days that are still to be fed, so that finding them doesn't take a
// school's whole history. `Plan.has_to_feed` is the rule: a day is to be fed until its use is
// entered, if it has lunch on the calendar or had any meals. Each such day is found in one of two
// ways:
//
// - One after the school's last entry of use is *open*. The plan finds those on the calendar.
// - One that has a row with no use is *pending*. It has only meals or a loss, or else an entry for
//   a later day skipped it, and `save_use` gave it a blank row as it stopped being open.
//
// A closed day with no meals may have such a row too. Nobody is going to enter its use, so those
// pile up for years. `school_day.may_have_lunch` keeps them out of the index `day_to_feed`. It
// begins as true, and `save_use` clears it once the day is over and is known to have been closed,
// which can't change any more. It says nothing of meals, which can still be corrected, and means
// nothing once the day has use.
import sql { Row }
import time { Date }
import server/db { Tx }
import ./access { DayRows, Pass }
import ./calendars
import ./clock
import ./periods { Period }
import ./rules/plan { Plan }
import ./rules/rice { Grams }

pub data PendingDay is Row { school_id: Int, day: Date, allowance_grams: Grams }

// The condition of the index `day_to_feed`, word for word, since that's what lets Postgres use it.
// It's only a first sieve, which lets through the closed days that haven't been set aside yet.
const is_in_index: Sql = "used_grams is null and (may_have_lunch or allowance_grams > 0)"

// The exact test, as in `Plan.takes_rice` and `Calendar.has_lunch`. A day that had meals has to
// pass both, so each asks about its allowance.
const takes_rice: Sql = """
  (allowance_grams > 0
    or coalesce(own.has_lunch, district.has_lunch, date_part('isodow', school_day.day) <= 5))
  """

pub fn load(edit tx: Tx, days: sql.Rows<DayRows>, schools: [Int]) -> List<PendingDay> {
  marks: sql.Rows<calendars.MarkedDay> = "select * from {access.marks()}"
  tx.all<PendingDay>("""
    select school_day.* from {days}
      left join {marks} own on own.school_id = school_day.school_id and own.day = school_day.day
      left join {marks} district on district.school_id is null and district.day = school_day.day
    where school_day.school_id = any({schools}) and {is_in_index} and {takes_rice}
    """)
}

// Takes one day off the plan. `plan` is the school's as it stands before this entry.
pub fn save_use(edit tx: Tx, school: Pass, plan: Plan, day: Date, grams: Grams) {
  set_aside_closed_days(edit tx, school, plan)
  add_skipped_days(edit tx, school, plan, day)
  tx.execute("""
    insert into {access.days(school)} (school_id, day, used_grams)
    values ({school.id}, {day}, {grams})
    on conflict (school_id, day) do update set used_grams = excluded.used_grams
    """)
}

// A past day that has no use, and that the plan left out, was closed.
fn set_aside_closed_days(edit tx: Tx, school: Pass, plan: Plan) {
  tx.execute("""
    update {access.days(school)} set may_have_lunch = false
    where used_grams is null and may_have_lunch
      and day < {clock.today()} and day <> all({plan.pending_days.keys()})
    """)
}

data BlankDay is Row { school_id: Int, day: Date }

// Gives a row to each open lunch that an entry for `day` passes over.
fn add_skipped_days(edit tx: Tx, school: Pass, plan: Plan, day: Date) {
  calendar = calendars.load(edit tx, [plan.school], Period { from: plan.open_from(), through: day })
  skipped = plan.skipped_by(calendar, day)
  _ = tx.insert_all(
    access.days(school),
    skipped.map(each => BlankDay { school_id: school.id, day: each }),
  )
}
