// Which changes a visit that's under way can still take, and the plan that each leads to.
import ./bill { Bill, Line, stage_minutes }
import ./booking { Booking, Span }
import ./estimate { Estimate, job_for }
import ./menu { Stage }
import ./planner
import ./prices { PriceList }

// Why a change is refused. The text is a pet's name.
pub type Refusal =
  | has_come_out(Text)
  | is_over(Text, Stage)
  | is_too_late_for(Text, Stage)
  | shortens_bath(Text)
  | ends_in_the_past(Text, Stage)
  | changes_setup
  | has_no_plan

// Returns the estimate for the changed bills. `is_ahead` means that she has said so herself, which
// is the one way to shorten a bath in hand. A tap also gives the plan from before the first on its
// step, since a search might come back with another that only ties with it.
pub fn revise(
  before: Estimate,
  bills: [Bill],
  prices: PriceList,
  present: Size,
  is_ahead: Bool,
  before_taps: List<Booking>?,
) -> Estimate {
  claim if succeeds {
    result.bills == bills and result.schedule.limits == before.schedule.limits
  }

  claim if succeeds and has_each_pet_once(before.bills) and has_each_pet_once(bills) {
    keeps_the_past(before, result, present) and adds_nothing_to_the_past(before, result, present)
  }

  // What's saved of it is enough to make it again.
  claim if succeeds {
    if Estimate.as_booked(
      bills, result.schedule.bookings, prices, before.schedule.limits,
    ) returns again {
      again is some(estimate) and identical(estimate, result)
    }
  }

  claim if succeeds and has_the_same_minutes(before, bills) {
    result.schedule.bookings == before.schedule.bookings
  }

  claim if succeeds and is_ahead { result.schedule.minutes <= before.schedule.minutes }

  // Taps that cancel out bring back the plan from before them, unless that would rewrite what has
  // happened, or end the visit later for her being ahead.
  claim if succeeds and before_taps is some(plan) and not has_the_same_minutes(before, bills) {
    if Estimate.as_booked(bills, plan, prices, before.schedule.limits) returns kept {
      if kept is some(was) and does_no_harm(before, was, present, is_ahead) {
        identical(result, was)
      }
    }
  }

  (bookings, limits) = (before.schedule.bookings, before.schedule.limits)
  for at, was in before.bills {
    invariant every i in 0..at {
      can_take(before.bills[i], bookings[i], bills, present, is_ahead)
    }

    check_pet(was, bookings[at], bills, present, is_ahead)
  }

  rebooked = if has_the_same_minutes(before, bills) {
    bookings
  } else if before_taps is some(plan)
      and Estimate.as_booked(bills, plan, prices, limits) is some(was)
      and can_go_back_to(was, before, present, is_ahead) {
    plan
  } else {
    earlier = bills.map(bill => before.booking_of(bill.pet.id))
    planner.replan(bills.map(job_for), earlier, present, limits)?.bookings
      else fail Refusal.has_no_plan
  }

  after = Estimate.as_booked(bills, rebooked, prices, limits) else fail Refusal.has_no_plan
  if is_ahead and after.schedule.minutes > before.schedule.minutes { fail Refusal.has_no_plan }
  proof the_checks_guard_the_past(before, after, present)
  after
}

fn has_the_same_minutes(before: Estimate, bills: [Bill]) -> Bool {
  bills.map(it => it.pet.id) == before.bills.map(it => it.pet.id)
    and bills.map(job_for) == before.schedule.bookings.map(it => it.job)
}

// The plan comes from a save, so it's checked as the search's would be.
fn can_go_back_to(was: Estimate, before: Estimate, present: Size, is_ahead: Bool) -> Bool {
  claim if does_no_harm(before, was, present, is_ahead) { result }
  claim if result {
    every i in 0..was.bills.size {
      was.schedule.bookings[i].carries_on_from(before.booking_of(was.bills[i].pet.id), present)
    }
  }

  for at, bill in was.bills {
    earlier = before.booking_of(bill.pet.id)
    if not was.schedule.bookings[at].carries_on_from(earlier, present) { return false }
  }

  not is_ahead or was.schedule.minutes <= before.schedule.minutes
}

spec fn does_no_harm(before: Estimate, after: Estimate, present: Int, is_ahead: Bool) -> Bool {
  has_each_pet_once(before.bills)
    and has_each_pet_once(after.bills)
    and keeps_the_past(before, after, present)
    and adds_nothing_to_the_past(before, after, present)
    and (not is_ahead or after.schedule.minutes <= before.schedule.minutes)
}

fn check_pet(was: Bill, booking: Booking, bills: [Bill], present: Size, is_ahead: Bool) {
  claim succeeds == can_take(was, booking, bills, present, is_ahead)

  if not Stage.all.any(stage => booking.span(stage).has_begun(present)) { return }
  bill =
    bills.first_where(it => it.pet.id == was.pet.id) else fail Refusal.has_come_out(was.pet.title())
  for stage in Stage.all { check_stage(was, booking, bill, stage, present, is_ahead) }
}

// Fails if it's too late for a pet's stage to become what `bill` has.
fn check_stage(
  was: Bill,
  booking: Booking,
  bill: Bill,
  stage: Stage,
  present: Size,
  is_ahead: Bool,
) {
  claim succeeds == can_become(was, booking, bill, stage, present, is_ahead)

  (name, span, minutes) = (was.pet.title(), booking.span(stage), bill.minutes_in(stage))
  if span.is_over(present) {
    if bill.lines_in(stage) != was.lines_in(stage) { fail Refusal.is_over(name, stage) }
  } else if span.has_begun(present) {
    if stage == :bath and minutes < span.minutes() and not is_ahead {
      fail Refusal.shortens_bath(name)
    }

    if span.from + minutes < present { fail Refusal.ends_in_the_past(name, stage) }
  } else if minutes > 0 {
    is_passed = Stage.all.any(it => Int(it) > Int(stage) and booking.span(it).has_begun(present))
    if is_passed { fail Refusal.is_too_late_for(name, stage) }
  }
}

// A pet that has come out stays, and each of its stages can take the change.
spec fn can_take(was: Bill, booking: Booking, bills: [Bill], present: Int, is_ahead: Bool) -> Bool {
  match bills.first_where(it => it.pet.id == was.pet.id) {
    some(bill) if has_come_out(booking, present) => every stage: Stage {
      can_become(was, booking, bill, stage, present, is_ahead)
    }
    else => not has_come_out(booking, present)
  }
}

spec fn has_come_out(booking: Booking, present: Int) -> Bool {
  any stage: Stage { began_before(booking.span(stage), present) }
}

// The owner's rules for a change to one stage.
spec fn can_become(
  was: Bill,
  booking: Booking,
  bill: Bill,
  stage: Stage,
  present: Int,
  is_ahead: Bool,
) -> Bool {
  span = booking.span(stage)
  end = span.from + stage_minutes(bill.lines, stage)
  if ended_before(span, present) {
    steps_in(bill, stage) == steps_in(was, stage)
  } else if began_before(span, present) {
    end >= present and (stage != :bath or end >= span.to or is_ahead)
  } else {
    end == span.from or every later: Stage {
      Int(later) <= Int(stage) or not began_before(booking.span(later), present)
    }
  }
}

spec fn began_before(span: Span, minute: Int) -> Bool { span.from < span.to and span.from < minute }

spec fn ended_before(span: Span, minute: Int) -> Bool { span.from < span.to and span.to < minute }

spec fn steps_in(bill: Bill, stage: Stage) -> [Line] {
  bill.lines.filter(line => line.step.stage == stage)
}

pub spec fn has_each_pet_once(bills: [Bill]) -> Bool { bills.all_distinct(bill => bill.pet.id) }

// A stage that has begun keeps its start, and one that's over keeps its times, steps and charges.
pub spec fn keeps_the_past(before: Estimate, after: Estimate, present: Int) -> Bool {
  every i in 0..before.bills.size {
    every stage: Stage {
      not began_before(before.schedule.bookings[i].span(stage), present)
        or any j in 0..after.bills.size { is_kept(before, i, after, j, stage, present) }
    }
  }
}

// No other stage starts in the past, and none that's in hand comes to be over.
pub spec fn adds_nothing_to_the_past(before: Estimate, after: Estimate, present: Int) -> Bool {
  every j in 0..after.bills.size {
    every stage: Stage {
      not began_before(after.schedule.bookings[j].span(stage), present)
        or any i in 0..before.bills.size { is_kept(before, i, after, j, stage, present) }
    }
  }
}

spec fn is_kept(
  before: Estimate,
  i: Int,
  after: Estimate,
  j: Int,
  stage: Stage,
  present: Int,
) -> Bool {
  was = before.schedule.bookings[i].span(stage)
  span = after.schedule.bookings[j].span(stage)
  before.bills[i].pet.id == after.bills[j].pet.id
    and began_before(was, present)
    and span.from == was.from
    and if ended_before(was, present) {
      span.to == was.to and steps_in(after.bills[j], stage) == steps_in(before.bills[i], stage)
    } else {
      span.to >= present
    }
}

// This takes her to be ahead, since that lets the most through.
spec fn is_checked(before: Estimate, after: Estimate, present: Int) -> Bool {
  has_each_pet_once(before.bills)
    and has_each_pet_once(after.bills)
    and (every i in 0..before.bills.size {
      can_take(before.bills[i], before.schedule.bookings[i], after.bills, present, true)
    })
    and every j in 0..after.bills.size {
      after.schedule.bookings[j].carries_on_from(before.booking_of(after.bills[j].pet.id), present)
    }
}

proof fn the_checks_guard_the_past(before: Estimate, after: Estimate, present: Size) {
  claim if is_checked(before, after, present) {
    keeps_the_past(before, after, present) and adds_nothing_to_the_past(before, after, present)
  }

  if not is_checked(before, after, present) { return }
  prove every i in 0..before.bills.size {
    every j in 0..after.bills.size {
      every stage: Stage { is_kept_if_begun(before, i, after, j, stage, present) }
    }
  } by {
    one_stage_is_kept(before, i, after, j, stage, present)
  }
}

spec fn is_kept_if_begun(
  before: Estimate,
  i: Int,
  after: Estimate,
  j: Int,
  stage: Stage,
  present: Int,
) -> Bool {
  has_begun = began_before(before.schedule.bookings[i].span(stage), present)
    or began_before(after.schedule.bookings[j].span(stage), present)
  if before.bills[i].pet.id == after.bills[j].pet.id and has_begun {
    is_kept(before, i, after, j, stage, present)
  } else {
    true
  }
}

proof fn one_stage_is_kept(
  before: Estimate,
  i: Size,
  after: Estimate,
  j: Size,
  stage: Stage,
  present: Size,
) {
  require is_checked(before, after, present) and i < before.bills.size and j < after.bills.size
  claim is_kept_if_begun(before, i, after, j, stage, present)

  spec was = before.bills[i]
  spec bill = after.bills[j]
  spec earlier = before.schedule.bookings[i]
  spec booking = after.schedule.bookings[j]
  if was.pet.id != bill.pet.id { return }
  prove before.booking_of(bill.pet.id) == some(earlier)
  prove after.bills.first_where(it => it.pet.id == was.pet.id) == some(bill)
  prove booking.span(stage).to - booking.span(stage).from == stage_minutes(bill.lines, stage)
  prove earlier.span(stage).to - earlier.span(stage).from == stage_minutes(was.lines, stage)
  prove if began_before(earlier.span(stage), present) {
    can_become(was, earlier, bill, stage, present, true)
  }
}
