// Which days a school serves lunch on.
import time { Date }

// How far ahead the service plans, and the longest period that a request can name.
pub const year_in_days = 366

// Days that are marked as having lunch or not, for the whole district or for one school.
pub data Calendar {
  district_marks: Map<Date, Bool> = Map(),
  school_marks: Map<(Int, Date), Bool> = Map(),
}

const friday = 5

// A school's own mark comes first, then the district's, and then the usual week.
pub fn Calendar.has_lunch(self, school: Int, day: Date) -> Bool {
  @school_marks.get((school, day)) else @district_marks.get(day) else (day.weekday() <= friday)
}

pub fn Calendar.lunch_days(self, school: Int, from: Date, through: Date) -> List<Date> {
  claim every day: Date {
    result.has(day) == (from <= day <= through and @has_lunch(school, day))
  }

  from.through(through).filter(day => @has_lunch(school, day))
}

pub fn days_after(day: Date, count: Int) -> Date {
  day.plus_days(count) else panic("the service's days are far from the year 9999")
}
