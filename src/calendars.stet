// The district keeps the school calendar: holidays, working Saturdays, and one school's closures.
import error
import json { Json }
import sql { Row }
import time { Date }
import server/db { Tx }
import server/http
import server/verbs { Verbs }
import ./access { District, Reader }
import ./clock
import ./inputs { NoQuery }
import ./periods { Period }
import ./rules/calendar { Calendar }

pub fn add_routes(edit router: http.Router<Text>) {
  router.change("PUT /calendar", mark_days)
  router.query("GET /schools/:school/calendar", show_calendar)
}

// `usual` takes a mark away.
type Mark = open | closed | usual

// With no school, the mark is the whole district's.
data Marking is Json { from: Date, through: Date, mark: Mark, school_id: Int? = none }

fn mark_days(district: District, edit tx: Tx, new: Marking, _: NoQuery) {
  Period { from: new.from, through: new.through }.check()
  if new.school_id is some(school) { _ = access.open_school(district, edit tx, school) }
  if new.from < clock.today() {
    fail error.conflict("The calendar can't change for a day that's over.", code: "day_closed")
  }

  marks = access.marks_to_change(district)
  tx.execute("""
    delete from {marks}
    where school_id is not distinct from {new.school_id}
      and day between {new.from} and {new.through}
    """)
  if new.mark == :usual { return }

  has_lunch = new.mark == :open
  days = new.from.through(new.through)
  _ = tx.insert_all(marks, days.map(day => MarkedDay { school_id: new.school_id, day, has_lunch }))
}

data LunchDays is Json { lunch_days: List<Date> }

fn show_calendar(reader: Reader, edit tx: Tx, period: Period) -> LunchDays {
  period.check()
  school = reader.school.id
  LunchDays {
    lunch_days: load(edit tx, [school], period).lunch_days(school, period.from, period.through),
  }
}

pub data MarkedDay is Row { school_id: Int?, day: Date, has_lunch: Bool }

pub fn load(edit tx: Tx, schools: [Int], period: Period) -> Calendar {
  claim if succeeds {
    result.schools == schools and result.from == period.from and result.through == period.through
  }

  marks = tx.all<MarkedDay>("""
    select * from {access.marks()}
    where (school_id is null or school_id = any({schools}))
      and day between {period.from} and {period.through}
    """)

  var loaded = Calendar { schools, from: period.from, through: period.through }
  for mark in marks {
    match mark.school_id {
      some(school) => loaded.school_marks[(school, mark.day)] = mark.has_lunch
      none => loaded.district_marks[mark.day] = mark.has_lunch
    }
  }

  loaded
}
