// When the visit starts, and the time of day at each of its minutes.
//
// A fixed start is saved by itself. An agreement has its own copy, so that it's never saved or lost
// apart from its start. Whatever changes either one is in this file, which keeps them in step.
import locale
import storage
import time { TimeOfDay }
import ./clock
import ./rules/wall_clock { MinuteOfDay, WallMinute, date_of, minutes_per_day }
import ./saved

live chosen = storage.slot<WallMinute?>("curbside.dated_start", none, area: :unsent)
live fixed: WallMinute? = saved.agreement?.start else @chosen.value

// Until the start is fixed, it follows the clock.
pub live at = @fixed else wall_clock.next_five_minute_mark(clock.now)
pub live time_shown = time_of_day(@at)
pub live is_fixed = @fixed is not none

// This is none unless the start is fixed for some other day than today.
pub live date: Text? = if @is_fixed and date_of(@at) != date_of(clock.now) {
  locale.date(date_of(@at))
} else {
  none
}

// Earlier versions saved a start with no date. saved.stet says why there are two slots.
live earlier = storage.slot<MinuteOfDay?>("curbside.start", none)
live undated = storage.slot<MinuteOfDay?>("curbside.start", @earlier.value, area: :unsent)

task date_an_old_start {
  run while @undated.value is not none

  if @undated.value is some(minute) { @chosen.set(meant_by(minute)) }
  @undated.set(none)
}

// The day that she means depends on the present minute, so this reads the clock afresh.
fn meant_by(typed: MinuteOfDay) -> WallMinute {
  clock.catch_up()
  wall_clock.typed_start(typed, clock.now)
}

// Fixes the start at a time that she has entered. Entering the same start again changes nothing.
pub fn enter(time: TimeOfDay) {
  if @fixed != meant_by(minute_of_day(time)) { move_to(time) }
}

// With no time, the start follows the clock. An agreement goes with the start that it was for.
pub fn move_to(time: TimeOfDay?) {
  @chosen.set(if time is some(typed) { meant_by(minute_of_day(typed)) } else { none })
  if saved.agreement is not none { saved.start_over() }
}

// Once the times are promised, they mustn't drift with the clock.
pub fn go_ahead() {
  promised = @at
  @chosen.set(promised)
  saved.go_ahead(promised)
}

// The next visit's start follows the clock. Returns false if another tab has already left that
// house.
pub fn leave_house(number: Int, was_done: Bool) -> Bool {
  has_left = saved.leave_house(number, was_done)
  if has_left { @chosen.set(none) }
  has_left
}

fn minute_of_day(time: TimeOfDay) -> MinuteOfDay { time.hour * 60 + time.minute }

fn time_of_day(minute: Int) -> TimeOfDay {
  of_day = minute.floor_mod(minutes_per_day)
  TimeOfDay { hour: of_day / 60, minute: of_day % 60, second: 0, ms: 0 }
}

// Returns the time of day, as the reader writes it, this many minutes into the visit.
pub fn time_at(minute: Int) -> Text {
  days = (@at.floor_mod(minutes_per_day) + minute) / minutes_per_day
  shown = locale.time(time_of_day(@at + minute))
  if days == 0 { shown } else { "{shown} +{days.with_noun("day", "days")}" }
}

pub fn with_date() -> Text {
  if @date is some(day) { "{time_at(0)} on {day}" } else { time_at(0) }
}

// Returns up to four minutes of a visit at which the clock shows a round time. They stop short of
// the visit's end, which leaves room for the last one's label.
pub fn round_times(total: Int) -> List<Int> {
  gap = [5, 15, 30, 60, 120, 240].first_where(it => it * 4 >= total)
    else (480 * total.ceil_div(480 * 4))
  var minutes = List<Int>(), minute = (-@at).floor_mod(gap)
  while minute * 100 < total * 85 {
    minutes.push(minute)
    minute += gap
  }

  minutes
}
