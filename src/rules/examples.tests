// Values that the tests share.
import time { Date }
import ./rice { Grams }
import ./transfer { Transfer }

// A day of March 2027, which begins on a Monday. The count can run on into other months.
pub fn march(day: Int) -> Date {
  Date.of(2027, 3, 1)?.plus_days(day - 1) else panic("that's a date")
}

pub fn proposed(id: Int, giver_id: Int, receiver_id: Int, grams: Grams) -> Transfer {
  Transfer { id, giver_id, receiver_id, grams, state: :proposed }
}
