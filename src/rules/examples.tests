// Values that the tests share.
import time { Date }

// A day of March 2027, which begins on a Monday. The count can run on into other months.
pub fn march(day: Int) -> Date {
  Date.of(2027, 3, 1)?.plus_days(day - 1) else panic("that's a date")
}
