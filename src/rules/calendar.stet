// Which days a school serves lunch on.
import time { Date }

// How far ahead the service plans, and the longest period that a request can name.
pub const year_in_days = 366

// Days that are marked as having lunch or not, for the whole district or for one school. It only
// has the marks for these schools, during this period.
pub data Calendar {
  schools: List<Int>,
  from: Date,
  through: Date,
  district_marks: Map<Date, Bool> = Map(),
  school_marks: Map<(Int, Date), Bool> = Map(),
}

// Whoever asks about some days has to prove this, since a mark that wasn't loaded would be missed.
pub spec fn Calendar.knows(self, school: Int, from: Date, through: Date) -> Bool {
  @schools.has(school) and @from <= from and through <= @through
}

const friday = 5

// A school's own mark comes first, then the district's, and then the usual week.
internal fn Calendar.has_lunch(self, school: Int, day: Date) -> Bool {
  @school_marks.get((school, day)) else @district_marks.get(day) else (day.weekday() <= friday)
}

pub fn Calendar.lunch_days(self, school: Int, from: Date, through: Date) -> List<Date> {
  proved require @knows(school, from, through)
  claim every day: Date {
    result.has(day) == (from <= day <= through and @has_lunch(school, day))
  }

  from.through(through).filter(day => @has_lunch(school, day))
}

pub fn days_after(day: Date, count: Int) -> Date {
  claim result.day_number() == day.day_number() + count

  day.plus_days(count) else panic("the service's days are far from the year 9999")
}
