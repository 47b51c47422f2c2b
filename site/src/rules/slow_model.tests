// A slow model of a visit that's under way, from README.md's rules for changes, taps and the water.
// It works these out in its own way, so keep it apart from the code that it checks.
import json
import random
import ./agenda
import ./bill { Adjustment, Bill }
import ./booking { Span }
import ./estimate { Estimate }
import ./example
import ./helpers { Work, changed_at_random, same_stage, start, work_in }
import ./menu { Stage }
import ./prices { PriceList }
import ./revision { Pace }
import ./saves
import ./van { Limits }
import ./visit { Visit }
import ./workday { Workday }

fn is_too_late(before: [Work], wanted: Visit, adjustments: [Adjustment], minute: Int) -> Bool {
  for begun in before.filter(it => minute > it.span.from) {
    pet = wanted.pets.first_where(it => it.id == begun.pet_id) else return true
    if pet.is_postponed { return true }
    changed = Bill(pet, PriceList {}, adjustments: adjustments)
    end = begun.span.from + changed.minutes_in(begun.stage)
    if minute > begun.span.to {
      if changed.lines_in(begun.stage) != begun.lines { return true }
    } else if end < minute or (begun.stage == :bath and end < begun.span.to) {
      return true
    }

    for earlier in Stage.all[..Int(begun.stage)] {
      if changed.minutes_in(earlier) > 0 and same_stage(before, pet.id, earlier) is none {
        return true
      }
    }
  }

  false
}

// The dryer may be taken. One tap can't do this without also shortening the bath.
fn gains_the_dryer_mid_bath(before: [Work], wanted: Visit, minute: Int) -> Bool {
  before.any(it => {
    it.stage == :bath
      and minute > it.span.from
      and same_stage(before, it.pet_id, :dryer) is none
      and wanted.pets.any(pet => pet.id == it.pet_id and pet.needs(:dry))
  })
}

fn has_the_same_past(before: [Work], after: [Work], minute: Int) -> Bool {
  begun = before.filter(it => minute > it.span.from)
  begun.all(it => minute <= it.span.to or after.has(it))
    and begun.all(it => same_stage(after, it.pet_id, it.stage)?.span.from == it.span.from)
    and after.count(it => minute > it.span.from) == begun.size
}

fn can_be_done(all: [Work]) -> Bool {
  all.all(it => {
    at_once = all.filter(other => other.span.from <= it.span.from < other.span.to)
    at_once.count(other => other.stage == :dryer) <= 1
      and at_once.count(other => other.stage != :dryer) <= 1
      and (it.stage != :dryer or same_stage(all, it.pet_id, :bath)?.span.to == it.span.from)
  })
}

fn lengths(all: [Work]) -> List<(Int, Stage, Int)> {
  all.map(it => (it.pet_id, it.stage, it.span.to - it.span.from))
}

// Returns each pet's steps as they are after a tap on +5 min or −5 min. The second takes off one
// minute at a time, for as long as the step doesn't end in the past and the work can still be done.
fn lines_after_tap(before: [Work], minute: Int, pace: Pace) -> List<bill.Line> {
  var all: List<Work> = copy before
  for at, work in before {
    var end = work.span.from
    for i, line in work.lines {
      end += line.minutes
      if work.stage == :dryer or not (end - line.minutes < minute <= end) { continue }
      var added = if pace == :ahead { 0 } else { 5 }
      while pace == :ahead
          and added > -5
          and end + added > minute
          and can_lose(before, work, 1 - added) {
        added -= 1
      }

      all[at].lines[i].minutes += added
      all[at].lines[i].extra_minutes += added
    }
  }

  all.flat_map(it => it.lines)
}

// Nothing else moves, except that drying follows straight on from its bath.
fn can_lose(all: [Work], work: Work, minutes: Int) -> Bool {
  can_be_done(all.map(it => {
    is_its_drying = it.pet_id == work.pet_id and it.stage == :dryer and work.stage == :bath
    from = it.span.from - if is_its_drying { minutes } else { 0 }
    to = it.span.to - if is_its_drying or it == work { minutes } else { 0 }
    Work { ..it, span: Span { from, to } }
  }))
}

// The model's tank loses each bath in the one minute after its end.
type ModelTank { level: Int = 150, to_put_back: Int = 0, bathed: List<Int> = [] }

fn ModelTank.reach(edit self, minute: Int, all: [Work]) {
  for bath in all.filter(it => it.stage == :bath and it.span.to + 1 == minute) {
    if @bathed.has(bath.pet_id) { panic("a bath has ended twice") }
    @bathed.push(bath.pet_id)
    used = min(bath.lines.sum(line => line.liters), @level)
    @level -= used
    @to_put_back += used
  }
}

fn ModelTank.still_needs(self, all: [Work]) -> Int {
  all.filter(it => not @bathed.has(it.pet_id)).sum(it => it.lines.sum(line => line.liters))
}

test "after any changes and taps, the visit and the tank are as the model has them" (
  seed: u64,
  limits: Limits,
) {
  set_time_limit(5m)
  var rng = random.new(seed), day = Workday { ..example.day(), limits }
  for i in 0..rng.below(8) { day.visit = changed_at_random(day.visit, seed +% u64(i)) }

  day.go_ahead(start)
  var minute = 0, tank = ModelTank {}
  for _ in 0..40 {
    before = work_in(day)

    // The minutes on either side of a stage's end are the likeliest to go wrong.
    next_end = before.map(it => it.span.to).filter(it => it > minute).min() else minute
    until = if rng.below(4) == 0 { next_end + rng.below(2) } else { minute + rng.below(4) }
    for passed in minute + 1..=until { tank.reach(passed, before) }

    minute = until
    now = start + minute
    match rng.below(13) {
      0 | 1 => {
        day.tap(:late, now)
        expect work_in(day).flat_map(it => it.lines) == lines_after_tap(before, minute, :late)
        is_busy = before.any(it => it.stage != :dryer and it.span.from < minute <= it.span.to)
        added = lengths(work_in(day)).sum(it => it.2) - lengths(before).sum(it => it.2)
        expect added == if is_busy { 5 } else { 0 }
      }
      2 => {
        tank = ModelTank { level: rng.below(201), bathed: tank.bathed }
        expect day.give_level(tank.level, now)
      }
      3 => day.go_ahead(now)
      4..=6 => {
        was = day.estimate()
        day.tap(:ahead, now)
        expect work_in(day).flat_map(it => it.lines) == lines_after_tap(before, minute, :ahead)
        expect day.estimate().schedule.minutes <= was.schedule.minutes
        is_enabled = agenda.minutes_to_spare(agenda.tasks(was), minute) > 0
        expect is_enabled == (day.estimate() != was)
      }
      else => {
        (was, wanted) = (copy day, changed_at_random(day.visit, u64(rng.below(1_000_000))))
        is_due_to_fail = is_too_late(before, wanted, day.agreement?.adjustments else [], minute)
        day.change_visit(now, it => it = wanted) catch refusal {
          expect day == was and is_due_to_fail == (refusal != :has_no_plan)
          expect is_due_to_fail or gains_the_dryer_mid_bath(before, wanted, minute)
          continue
        }

        expect day.visit == wanted and not is_due_to_fail
      }
    }

    day = saves.read(json.encode(day)) else panic("a save can be read back")
    after = work_in(day)
    expect has_the_same_past(before, after, minute) and can_be_done(after)
    if lengths(after) == lengths(before) {
      expect after.map(it => it.span) == before.map(it => it.span)
    }

    expect day.tank_at(now).remaining == tank.level
    expect day.estimate().liters_due(minute) == tank.still_needs(after)
  }

  (now, due) = (start + minute, tank.still_needs(work_in(day)))
  var done = copy day, cleared = copy day
  expect done.leave_house(0, true, now) and cleared.leave_house(0, false, now)
  is_done = minute > 0 or due <= tank.level
  expect done.tank_as_given.remaining == if is_done { max(tank.level - due, 0) } else { tank.level }
  day.start_over()
  expect day.tank_at(now).remaining == tank.level + tank.to_put_back
    and cleared.tank_as_given == day.tank_as_given
  expect day.estimate() == Estimate(day.visit.pets, day.prices, limits)
}
