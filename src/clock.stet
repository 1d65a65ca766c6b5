import time { Date }

// India has one time zone, and no daylight saving.
const ahead_of_utc = 330m

pub fn today() -> Date { time.date(Clock.now() + ahead_of_utc) }
