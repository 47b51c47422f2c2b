// When the visit starts, and the time of day at each of its minutes.
import locale
import storage
import tab
import time { TimeOfDay }

const minutes_per_day = 24 * 60

type MinuteOfDay = Int where 0 <= it < minutes_per_day

// Until a start is fixed, it follows the clock. saved.stet says why there are two slots.
live earlier = storage.slot<MinuteOfDay?>("curbside.start", none)
live fixed = storage.slot<MinuteOfDay?>("curbside.start", @earlier.value, area: :unsent)
var upcoming = next_five_minute_mark()

live start = @fixed.value else @upcoming
pub live is_fixed = @fixed.value is not none
pub live start_time = time_of_day(@start)

// Timers stop while a device sleeps, so this also reads the clock each time that the page is shown.
task follow_the_clock {
  run while tab.visible

  loop {
    @upcoming = next_five_minute_mark()
    await sleep(1s)
  }
}

fn next_five_minute_mark() -> MinuteOfDay {
  now = time.time_of_day(Clock.now())
  local = now.hour * 60 + now.minute + Window.utc_offset_minutes()
  (local.ceil_div(5) * 5).floor_mod(minutes_per_day)
}

fn time_of_day(minute: Int) -> TimeOfDay {
  TimeOfDay { hour: minute / 60 % 24, minute: minute % 60, second: 0, ms: 0 }
}

pub fn fix_start(at: TimeOfDay) { @fixed.set(at.hour * 60 + at.minute) }

pub fn start_now() { @fixed.set(none) }

// Returns the time of day, as the reader writes it, this many minutes into the visit.
pub fn time_at(minute: Int) -> Text {
  days = (@start + minute) / minutes_per_day
  shown = locale.time(time_of_day(@start + minute))
  if days == 0 { shown } else { "{shown} +{days.with_noun("day", "days")}" }
}

// Returns up to four minutes of a visit at which the clock shows a round time. They stop short of
// the visit's end, which leaves room for the last one's label.
pub fn round_times(total: Int) -> List<Int> {
  gap = [5, 15, 30, 60, 120, 240].first_where(it => it * 4 >= total) else 480
  var minutes = List<Int>(), minute = (-@start).floor_mod(gap)
  while minute * 100 < total * 85 {
    minutes.push(minute)
    minute += gap
  }

  minutes
}
