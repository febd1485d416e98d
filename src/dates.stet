// The server doesn't know the office's time zone, so it accepts any day that it is somewhere.
import calls
import time { Date }

pub fn check_has_come(day: Date, now: Moment, field: Str) {
  if day > time.date(now + 14h) {
    fail calls.invalid("That day hasn't come yet.", field: field)
  }
}

pub fn check_is_today(day: Date, now: Moment) {
  if not (time.date(now - 12h) <= day <= time.date(now + 14h)) {
    fail calls.invalid("Your device has the wrong date. Correct it, and try again.")
  }
}
