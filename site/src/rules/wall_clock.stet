// Dates and times as the device's own clock shows them, with no time zone.
import time { Date }

pub const minutes_per_day = 24 * 60

pub type MinuteOfDay = Int where 0 <= it < minutes_per_day

// This counts from the midnight that began 1970, and covers the years 0 to 9999, as a Date does.
pub type WallMinute = Int where -719_528 * minutes_per_day <= it < 2_932_897 * minutes_per_day

pub fn date_of(minute: WallMinute) -> Date {
  Date.from_day_number(minute.floor_div(minutes_per_day))
}

const most_minutes_ago = 6 * 60

// Returns the day and time that she means by typing a time.
pub fn typed_start(typed: MinuteOfDay, now: WallMinute) -> WallMinute {
  claim result.floor_mod(24 * 60) == typed and result >= now - 6 * 60
  claim every earlier in now - 6 * 60..result { earlier.floor_mod(24 * 60) != typed }

  earliest = now - most_minutes_ago
  earliest + (typed - earliest).floor_mod(minutes_per_day)
}

// A start that follows the clock has never passed.
pub fn next_five_minute_mark(now: WallMinute) -> WallMinute {
  claim now <= result < now + 5 and result % 5 == 0

  now + (-now).floor_mod(5)
}
