// The runs of days that requests name. Each includes both of its ends.
import error
import time { Date }
import server/http
import ./rules/calendar { year_in_days }

pub data Period is http.Query { from: Date, through: Date }

pub fn Period.check(self) {
  if not (0 <= time.days_between(@from, @through) < year_in_days) {
    fail error.bad_request("A period runs forward, for 1 to {year_in_days} days.")
  }
}
