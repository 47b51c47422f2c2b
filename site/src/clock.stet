// When the visit starts, and the time of day at each of its minutes.
import locale
import storage
import tab
import time { TimeOfDay }
import ./rules/wall_clock { MinuteOfDay, WallMinute, date_of, minutes_per_day }
import ./saved

// Until a start is fixed, it follows the clock. An agreement has its own copy, so that the two are
// never saved or lost apart.
live chosen = storage.slot<WallMinute?>("curbside.dated_start", none, area: :unsent)
live fixed: WallMinute? = saved.agreement?.start else @chosen.value
pub var now = read_clock()

pub live start = @fixed else wall_clock.next_five_minute_mark(@now)
pub live is_fixed = @fixed is not none
pub live start_time = time_of_day(@start)

// This is none unless the start is fixed for some other day than today.
pub live start_date: Text? = if @is_fixed and date_of(@start) != date_of(@now) {
  locale.date(date_of(@start))
} else {
  none
}

// Earlier versions saved a start with no date. saved.stet says why there are two slots.
live earlier = storage.slot<MinuteOfDay?>("curbside.start", none)
live undated = storage.slot<MinuteOfDay?>("curbside.start", @earlier.value, area: :unsent)

task date_an_old_start {
  run while @undated.value is not none

  if @undated.value is some(minute) { fix_start(time_of_day(minute)) }
  @undated.set(none)
}

// Timers stop while a device sleeps, so this also reads the clock each time that the page is shown.
task follow_the_clock {
  run while tab.visible

  loop {
    catch_up()
    await sleep(1s)
  }
}

pub fn catch_up() { @now = read_clock() }

fn read_clock() -> WallMinute {
  Clock.now().ms().floor_div(60_000) + Window.utc_offset_minutes()
}

fn time_of_day(minute: Int) -> TimeOfDay {
  of_day = minute.floor_mod(minutes_per_day)
  TimeOfDay { hour: of_day / 60, minute: of_day % 60, second: 0, ms: 0 }
}

pub fn is_fixed_at(time: TimeOfDay) -> Bool { @fixed == start_meant_by(time) }

fn start_meant_by(at: TimeOfDay) -> WallMinute {
  wall_clock.typed_start(at.hour * 60 + at.minute, @now)
}

pub fn fix_start(at: TimeOfDay) {
  catch_up()
  @chosen.set(start_meant_by(at))
}

pub fn keep_start() { @chosen.set(@start) }

pub fn start_now() { @chosen.set(none) }

// Returns the time of day, as the reader writes it, this many minutes into the visit.
pub fn time_at(minute: Int) -> Text {
  days = (@start.floor_mod(minutes_per_day) + minute) / minutes_per_day
  shown = locale.time(time_of_day(@start + minute))
  if days == 0 { shown } else { "{shown} +{days.with_noun("day", "days")}" }
}

pub fn start_with_date() -> Text {
  if @start_date is some(date) { "{time_at(0)} on {date}" } else { time_at(0) }
}

// Returns up to four minutes of a visit at which the clock shows a round time. They stop short of
// the visit's end, which leaves room for the last one's label.
pub fn round_times(total: Int) -> List<Int> {
  gap = [5, 15, 30, 60, 120, 240].first_where(it => it * 4 >= total)
    else (480 * total.ceil_div(480 * 4))
  var minutes = List<Int>(), minute = (-@start).floor_mod(gap)
  while minute * 100 < total * 85 {
    minutes.push(minute)
    minute += gap
  }

  minutes
}
