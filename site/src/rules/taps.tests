import random
import ./booking { Span }
import ./example
import ./helpers { agreed_example, changed_at_random, same_stage, start, work_in }
import ./menu { Step }
import ./saves

// Mochi's shampoo is from minute 71 to 85, and Biscuit is in the dryer until 83.
test "a bath loses only the minutes that leave the dryer free for it" {
  var day = agreed_example()
  for _ in 0..2 {
    day.tap(:ahead, start + 75)
    expect same_stage(work_in(day), 2, :bath)?.span == Span { from: 71, to: 83 }
    expect same_stage(work_in(day), 1, :dryer)?.span == Span { from: 44, to: 83 }
  }
}

test "a bath that's followed by hand drying doesn't wait for the dryer" {
  var day = agreed_example()
  day.change_visit(start + 60, it => it.change(2, pet => pet.is_hand_dried = true))
  day.tap(:ahead, start + 72)
  expect same_stage(work_in(day), 2, :bath)?.lines.map(it => it.extra_minutes) == [-5, 0]
}

test "being ahead in a bath doesn't let a change to the pet shorten it" {
  var day = agreed_example()
  day.tap(:ahead, start + 20)
  expect day.change_visit(
    start + 20,
    it => it.change(1, pet => pet.choose(:deshed, false)),
  ) fails Refusal.shortens_bath("Biscuit")
}

// The fresh plan leaves out Pickle's saved adjustment, which a new one would count again.
test "being ahead doesn't end a visit later, even if its saved plan doesn't fit" {
  var day = agreed_example()
  if edit day.agreement is some(agreed) {
    agreed.adjustments.push(Adjustment { pet_id: 3, step: :nails, minutes: 10 })
  }

  expect day.tap(:ahead, start + 90) fails Refusal.ends_later
}

// Only a save that was written by hand, or by another version, has such a plan.
test "taps don't go back to a plan that's missing, rewrites the past or ends later" {
  var day = agreed_example()
  day.tap(:late, start + 90)
  edit agreed = day.agreement else panic("she has gone ahead")
  var plan = copy agreed.bookings_before_taps else []
  match each(0..3) {
    0 => plan.clear()
    1 => plan[0].finish_at = 200
    else => plan[2].finish_at = 200
  }

  agreed.bookings_before_taps = if plan.is_empty() { none } else { plan }
  day.tap(:ahead, start + 90)
  expect day.estimate() == agreed_example().estimate()
}

fn step_in_hand(day: Workday, minute: Int) -> (Int, Step)? {
  task = try agenda.step_in_hand(agenda.tasks(day.estimate()), minute)
  (task.pet.id, task.line.step)
}

// Taps at random for as long as one step is in hand, among the other things that she may do.
fn tap_one_step(edit day: Workday, edit minute: Int, seed: u64) {
  var rng = random.new(seed), since_first_tap: List<Estimate> = [day.estimate()]
  step = step_in_hand(day, minute) else return
  for _ in 0..8 {
    now = start + minute
    match rng.below(12) {
      0..=3 => day.tap(:late, now)
      4..=7 => day.tap(:ahead, now)
      8 => expect day.give_level(100, now)
      9 => day.go_ahead(now)
      10 => day = saves.read(json.encode(day)) else panic("a save can be read back")
      else => {
        wanted = changed_at_random(day.visit, u64(rng.below(1_000_000)))
        is_same = wanted == day.visit
        day.change_visit(now, it => it = wanted) catch _ { continue }
        if not is_same { since_first_tap.clear() }
      }
    }

    revised = day.estimate()
    for was in since_first_tap.filter(it => it.bills == revised.bills) { expect revised == was }
    since_first_tap.push(revised)
    minute += rng.below(2)
    if step_in_hand(day, minute) != step { return }
  }
}

test "whenever her taps on a step cancel out, every time is as it was before the first" (
  seed: u64,
  limits: Limits,
) {
  set_time_limit(5m)
  var rng = random.new(seed), day = Workday { ..example.day(), limits }
  for i in 0..30 { day.visit = changed_at_random(day.visit, seed +% u64(i)) }

  day.go_ahead(start)
  for minute in 1..120 by 4 {
    var tapped = copy day, reached = minute
    tap_one_step(edit tapped, edit reached, u64(rng.below(1_000_000)))

    // Now and then the visit goes on from those taps.
    if rng.below(4) == 0 and reached <= minute + 4 { day = tapped }
  }
}
