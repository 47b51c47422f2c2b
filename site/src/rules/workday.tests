// A slow model of a visit that's under way, written from the ticket's words.
import random
import ./bill { Bill }
import ./booking { Span }
import ./example
import ./menu { Service, Stage, Step }
import ./pet { Coat, Mats, PetSize }
import ./saves

const start: WallMinute = 1000

// One stage that has steps.
data Work { pet_id: Int, stage: Stage, span: Span, lines: List<bill.Line> }

fn work_in(day: Workday) -> List<Work> {
  estimate = day.estimate()
  var all = List<Work>()
  for at, it in estimate.bills {
    for stage in Stage.all {
      (span, lines) = (estimate.schedule.bookings[at].span(stage), it.lines_in(stage))
      if not lines.is_empty() { all.push(Work { pet_id: it.pet.id, stage, span, lines }) }
    }
  }

  all
}

fn same_stage(all: [Work], pet_id: Int, stage: Stage) -> Work? {
  all.first_where(it => it.pet_id == pet_id and it.stage == stage)
}

fn is_too_late(before: [Work], wanted: Visit, adjustments: [Adjustment], minute: Int) -> Bool {
  for begun in before.filter(it => minute > it.span.from) {
    pet = wanted.pets.first_where(it => it.id == begun.pet_id) else return true
    if pet.is_postponed { return true }
    changed = Bill(pet, PriceList {}, adjustments: adjustments)
    end = begun.span.from + changed.minutes_in(begun.stage)
    if minute > begun.span.to {
      if changed.lines_in(begun.stage) != begun.lines { return true }
    } else if end < minute or (begun.stage == :bath and end < begun.span.to) {
      return true
    }

    for earlier in Stage.all[..Int(begun.stage)] {
      if changed.minutes_in(earlier) > 0 and same_stage(before, pet.id, earlier) is none {
        return true
      }
    }
  }

  false
}

// The dryer may be taken. One tap can't do this without also shortening the bath.
fn gains_the_dryer_mid_bath(before: [Work], wanted: Visit, minute: Int) -> Bool {
  before.any(it => {
    it.stage == :bath
      and minute > it.span.from
      and same_stage(before, it.pet_id, :dryer) is none
      and wanted.pets.any(pet => pet.id == it.pet_id and pet.needs(:dry))
  })
}

fn has_the_same_past(before: [Work], after: [Work], minute: Int) -> Bool {
  begun = before.filter(it => minute > it.span.from)
  begun.all(it => minute <= it.span.to or after.has(it))
    and begun.all(it => same_stage(after, it.pet_id, it.stage)?.span.from == it.span.from)
    and after.count(it => minute > it.span.from) == begun.size
}

fn can_be_done(all: [Work]) -> Bool {
  all.all(it => {
    at_once = all.filter(other => other.span.from <= it.span.from < other.span.to)
    at_once.count(other => other.stage == :dryer) <= 1
      and at_once.count(other => other.stage != :dryer) <= 1
      and (it.stage != :dryer or same_stage(all, it.pet_id, :bath)?.span.to == it.span.from)
  })
}

fn lengths(all: [Work]) -> List<(Int, Stage, Int)> {
  all.map(it => (it.pet_id, it.stage, it.span.to - it.span.from))
}

// Returns each pet's steps as they are after a tap on +5 min or −5 min. The second takes off one
// minute at a time, for as long as the step doesn't end in the past and the work can still be done.
fn lines_after_tap(before: [Work], minute: Int, pace: Pace) -> List<bill.Line> {
  var all: List<Work> = copy before
  for at, work in before {
    var end = work.span.from
    for i, line in work.lines {
      end += line.minutes
      if work.stage == :dryer or not (end - line.minutes < minute <= end) { continue }
      var added = if pace == :ahead { 0 } else { 5 }
      while pace == :ahead
          and added > -5
          and end + added > minute
          and can_lose(before, work, 1 - added) {
        added -= 1
      }

      all[at].lines[i].minutes += added
      all[at].lines[i].extra_minutes += added
    }
  }

  all.flat_map(it => it.lines)
}

// Nothing else moves, except that drying follows straight on from its bath.
fn can_lose(all: [Work], work: Work, minutes: Int) -> Bool {
  can_be_done(all.map(it => {
    is_its_drying = it.pet_id == work.pet_id and it.stage == :dryer and work.stage == :bath
    from = it.span.from - if is_its_drying { minutes } else { 0 }
    to = it.span.to - if is_its_drying or it == work { minutes } else { 0 }
    Work { ..it, span: Span { from, to } }
  }))
}

// Makes a change that one tap could, or now and then two at once.
fn changed_at_random(visit: Visit, seed: u64) -> Visit {
  var rng = random.new(seed), changed = visit
  for _ in 0..1 + rng.below(5) / 4 {
    id = changed.pets.get(rng.below(changed.pets.size + 1))?.id else 0
    choice = rng.below(360)
    match rng.below(10) {
      0 => if changed.pets.size < 4 {
        _ = changed.add(if choice < 240 { :dog } else { :cat })
      }
      1 => _ = changed.remove(id)
      2 => changed.change(id, it => it.is_postponed = not it.is_postponed)
      3 => changed.change(id, it => it.is_hand_dried = not it.is_hand_dried)
      4 => changed.change(id, it => it.size = PetSize.all[choice % 4])
      5 => changed.change(id, it => it.coat = Coat.all[choice % 5])
      6 => changed.change(id, it => it.mats = Mats.all[choice % 3])
      else => {
        service = Service.all[choice % 9]
        changed.change(id, it => it.choose(service, not it.services.has(service)))
      }
    }
  }

  changed
}

// The model's tank loses each bath in the one minute after its end.
type ModelTank { level: Int = 150, to_put_back: Int = 0, bathed: List<Int> = [] }

fn ModelTank.reach(edit self, minute: Int, all: [Work]) {
  for bath in all.filter(it => it.stage == :bath and it.span.to + 1 == minute) {
    if @bathed.has(bath.pet_id) { panic("a bath has ended twice") }
    @bathed.push(bath.pet_id)
    used = min(bath.lines.sum(line => line.liters), @level)
    @level -= used
    @to_put_back += used
  }
}

fn ModelTank.still_needs(self, all: [Work]) -> Int {
  all.filter(it => not @bathed.has(it.pet_id)).sum(it => it.lines.sum(line => line.liters))
}

test "after any changes and taps, the visit and the tank are as the model has them" (
  seed: u64,
  limits: Limits,
) {
  set_time_limit(5m)
  var rng = random.new(seed), day = Workday { ..example.day(), limits }
  for i in 0..rng.below(8) { day.visit = changed_at_random(day.visit, seed +% u64(i)) }

  day.go_ahead(start)
  var minute = 0, tank = ModelTank {}
  for _ in 0..40 {
    before = work_in(day)

    // The minutes on either side of a stage's end are the likeliest to go wrong.
    next_end = before.map(it => it.span.to).filter(it => it > minute).min() else minute
    until = if rng.below(4) == 0 { next_end + rng.below(2) } else { minute + rng.below(4) }
    for passed in minute + 1..=until { tank.reach(passed, before) }

    minute = until
    now = start + minute
    match rng.below(13) {
      0 | 1 => {
        day.tap(:late, now)
        expect work_in(day).flat_map(it => it.lines) == lines_after_tap(before, minute, :late)
        is_busy = before.any(it => it.stage != :dryer and it.span.from < minute <= it.span.to)
        added = lengths(work_in(day)).sum(it => it.2) - lengths(before).sum(it => it.2)
        expect added == if is_busy { 5 } else { 0 }
      }
      2 => {
        tank = ModelTank { level: rng.below(201), bathed: tank.bathed }
        expect day.give_level(tank.level, now)
      }
      3 => day.go_ahead(now)
      4..=6 => {
        was = day.estimate()
        day.tap(:ahead, now)
        expect work_in(day).flat_map(it => it.lines) == lines_after_tap(before, minute, :ahead)
        expect day.estimate().schedule.minutes <= was.schedule.minutes
        is_enabled = agenda.minutes_to_spare(agenda.tasks(was), minute) > 0
        expect is_enabled == (day.estimate() != was)
      }
      else => {
        (was, wanted) = (copy day, changed_at_random(day.visit, u64(rng.below(1_000_000))))
        is_due_to_fail = is_too_late(before, wanted, day.agreement?.adjustments else [], minute)
        day.change_visit(now, it => it = wanted) catch refusal {
          expect day == was and is_due_to_fail == (refusal != :has_no_plan)
          expect is_due_to_fail or gains_the_dryer_mid_bath(before, wanted, minute)
          continue
        }

        expect day.visit == wanted and not is_due_to_fail
      }
    }

    day = saves.read(json.encode(day)) else panic("a save can be read back")
    after = work_in(day)
    expect has_the_same_past(before, after, minute) and can_be_done(after)
    if lengths(after) == lengths(before) {
      expect after.map(it => it.span) == before.map(it => it.span)
    }

    expect day.tank_at(now).remaining == tank.level
    expect day.estimate().liters_due(minute) == tank.still_needs(after)
  }

  (now, due) = (start + minute, tank.still_needs(work_in(day)))
  var done = copy day, cleared = copy day
  expect done.leave_house(0, true, now) and cleared.leave_house(0, false, now)
  is_done = minute > 0 or due <= tank.level
  expect done.tank_as_given.remaining == if is_done { max(tank.level - due, 0) } else { tank.level }
  day.start_over()
  expect day.tank_at(now).remaining == tank.level + tank.to_put_back
    and cleared.tank_as_given == day.tank_as_given
  expect day.estimate() == Estimate(day.visit.pets, day.prices, limits)
}

fn step_in_hand(day: Workday, minute: Int) -> (Int, Step)? {
  task = try agenda.step_in_hand(agenda.tasks(day.estimate()), minute)
  (task.pet.id, task.line.step)
}

// Taps at random for as long as one step is in hand, among the other things that she may do.
fn tap_one_step(edit day: Workday, edit minute: Int, seed: u64) {
  var rng = random.new(seed), since_first_tap: List<Estimate> = [day.estimate()]
  step = step_in_hand(day, minute) else return
  for _ in 0..8 {
    now = start + minute
    match rng.below(12) {
      0..=3 => day.tap(:late, now)
      4..=7 => day.tap(:ahead, now)
      8 => expect day.give_level(100, now)
      9 => day.go_ahead(now)
      10 => day = saves.read(json.encode(day)) else panic("a save can be read back")
      else => {
        wanted = changed_at_random(day.visit, u64(rng.below(1_000_000)))
        is_same = wanted == day.visit
        day.change_visit(now, it => it = wanted) catch _ { continue }
        if not is_same { since_first_tap.clear() }
      }
    }

    revised = day.estimate()
    for was in since_first_tap.filter(it => it.bills == revised.bills) { expect revised == was }
    since_first_tap.push(revised)
    minute += rng.below(2)
    if step_in_hand(day, minute) != step { return }
  }
}

test "whenever her taps on a step cancel out, every time is as it was before the first" (
  seed: u64,
  limits: Limits,
) {
  set_time_limit(5m)
  var rng = random.new(seed), day = Workday { ..example.day(), limits }
  for i in 0..30 { day.visit = changed_at_random(day.visit, seed +% u64(i)) }

  day.go_ahead(start)
  for minute in 1..120 by 4 {
    var tapped = copy day, reached = minute
    tap_one_step(edit tapped, edit reached, u64(rng.below(1_000_000)))

    // Now and then the visit goes on from those taps.
    if rng.below(4) == 0 and reached <= minute + 4 { day = tapped }
  }
}

fn agreed_example() -> Workday {
  var day = example.day()
  day.go_ahead(start)
  day
}

// Biscuit's bath is from minute 16 to 44. Mochi's prep is from 44 to 71, and 17 without her mats.
test "a stage in hand may end at the present minute, but a bath can't get shorter at all" {
  var day = agreed_example()
  expect day.change_visit(
    start + 17,
    it => it.change(1, pet => pet.choose(:deshed, false)),
  ) fails Refusal.shortens_bath("Biscuit")
  expect day.change_visit(
    start + 62,
    it => it.change(2, pet => pet.mats = :clear),
  ) fails Refusal.ends_in_the_past("Mochi", :prep)
  day.change_visit(start + 61, it => it.change(2, pet => pet.mats = :clear))
  expect same_stage(work_in(day), 2, :prep)?.span == Span { from: 44, to: 61 }
}

// The nails are done at minute 8, and the walk back begins.
test "a bath can be added until the finish has begun" {
  var day = Workday {}
  _ = day.visit.add(:cat)
  day.visit.change(1, pet => pet.services = [:nail_trim])
  day.go_ahead(start)
  expect day.change_visit(
    start + 9,
    it => it.change(1, pet => pet.choose(:flea_bath, true)),
  ) fails Refusal.is_too_late_for("Cat 1", :bath)
  day.change_visit(start + 8, it => it.change(1, pet => pet.choose(:flea_bath, true)))
  expect same_stage(work_in(day), 1, :bath)?.span.from == 8
}

test "entering the price that a step already has isn't a change" {
  var day = agreed_example()
  day.change_setup(start + 1, it => it.prices.changed[:nails] = 12)
  expect day.change_setup(
    start + 1,
    it => it.prices.changed[:nails] = 13,
  ) fails Refusal.changes_setup
}

test "a clock that's put back doesn't take a bath off twice, or reopen it" {
  var day = agreed_example()
  expect day.give_level(90, start + 50) and day.give_level(80, start - 10)
  expect day.tank_at(start + 50).remaining == 80
  expect day.change_visit(
    start + 20,
    it => it.change(1, pet => pet.choose(:flea_bath, true)),
  ) fails Refusal.is_over("Biscuit", :bath)
}

test "a saved plan that doesn't fit its pets gives way to a fresh one" {
  var day = agreed_example()
  day.visit.change(2, pet => pet.mats = :heavy)
  expect day.estimate() == Estimate(day.visit.pets, day.prices, day.limits)
}

// Mochi's shampoo is from minute 71 to 85, and Biscuit is in the dryer until 83.
test "a bath loses only the minutes that leave the dryer free for it" {
  var day = agreed_example()
  for _ in 0..2 {
    day.tap(:ahead, start + 75)
    expect same_stage(work_in(day), 2, :bath)?.span == Span { from: 71, to: 83 }
    expect same_stage(work_in(day), 1, :dryer)?.span == Span { from: 44, to: 83 }
  }
}

test "a bath that's followed by hand drying doesn't wait for the dryer" {
  var day = agreed_example()
  day.change_visit(start + 60, it => it.change(2, pet => pet.is_hand_dried = true))
  day.tap(:ahead, start + 72)
  expect same_stage(work_in(day), 2, :bath)?.lines.map(it => it.extra_minutes) == [-5, 0]
}

test "being ahead in a bath doesn't let a change to the pet shorten it" {
  var day = agreed_example()
  day.tap(:ahead, start + 20)
  expect day.change_visit(
    start + 20,
    it => it.change(1, pet => pet.choose(:deshed, false)),
  ) fails Refusal.shortens_bath("Biscuit")
}

// The fresh plan leaves out Pickle's saved adjustment, which a new one would count again.
test "being ahead doesn't end a visit later, even if its saved plan doesn't fit" {
  var day = agreed_example()
  if edit day.agreement is some(agreed) {
    agreed.adjustments.push(Adjustment { pet_id: 3, step: :nails, minutes: 10 })
  }

  expect day.tap(:ahead, start + 90) fails Refusal.ends_later
}

// Only a save that was written by hand, or by another version, has such a plan.
test "taps don't go back to a plan that's missing, rewrites the past or ends later" {
  var day = agreed_example()
  day.tap(:late, start + 90)
  edit agreed = day.agreement else panic("she has gone ahead")
  var plan = copy agreed.bookings_before_taps else []
  match each(0..3) {
    0 => plan.clear()
    1 => plan[0].finish_at = 200
    else => plan[2].finish_at = 200
  }

  agreed.bookings_before_taps = if plan.is_empty() { none } else { plan }
  day.tap(:ahead, start + 90)
  expect day.estimate() == agreed_example().estimate()
}
