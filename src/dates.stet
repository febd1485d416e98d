// The server doesn't know the office's time zone, so it accepts any day that it is somewhere.
import calls
import time { Date }

// These are measured from UTC.
const furthest_zone_ahead = 14h
const furthest_zone_behind = 12h

pub fn check_has_come(day: Date, now: Moment, field: Str) {
  if day > time.date(now + furthest_zone_ahead) {
    fail calls.invalid("That day hasn't come yet.", field: field)
  }
}

pub fn check_is_today(day: Date, now: Moment) {
  if not (time.date(now - furthest_zone_behind) <= day <= time.date(now + furthest_zone_ahead)) {
    fail calls.invalid("Your device has the wrong date. Correct it, and try again.")
  }
}
