// Which changes a visit that's under way can still take, and the plan that each leads to.
import ./bill { Bill, Line, stage_minutes }
import ./booking { Booking, Span }
import ./estimate { Estimate, job_for }
import ./menu { Stage }
import ./planner
import ./prices { PriceList }

// Why a change is refused. The text is a pet's name.
pub type Refusal =
  | has_come_out(Text)
  | is_over(Text, Stage)
  | is_too_late_for(Text, Stage)
  | shortens_bath(Text)
  | ends_in_the_past(Text, Stage)
  | changes_setup
  | has_no_plan
  | ends_later

// What she says by a tap on +5 min or −5 min.
pub type Pace = late | ahead

// Why the bills have changed. Saying that she's ahead is the one way to shorten a bath in hand.
pub type Cause = change | tap(Pace)

// New bills for a visit that's under way, which it isn't too late for. They have no plan yet.
pub type Revision {
  pub readonly before: Estimate,
  pub readonly bills: List<Bill>,
  pub readonly prices: PriceList,
  pub readonly present: Size,
}
  claim could_be_taken(@before, @bills, @present)

// Fails with a Refusal if it's too late for these bills.
pub fn Revision.new(
  take before: Estimate,
  take bills: List<Bill>,
  prices: PriceList,
  present: Size,
  cause: Cause,
) -> Revision {
  claim if succeeds {
    identical(result.before, before)
      and result.bills == bills
      and identical(result.prices, prices)
      and result.present == present
  }

  for at, was in before.bills {
    check_pet(was, before.schedule.bookings[at], bills, present, cause)
  }

  Revision { before, bills, prices, present }
}

pub fn Revision.has_the_same_minutes(self) -> Bool {
  @bills.map(it => it.pet.id) == @before.bills.map(it => it.pet.id)
    and @bills.map(job_for) == @before.schedule.bookings.map(it => it.job)
}

// Returns the estimate with every time as it was, or none if any minutes have changed.
pub fn Revision.unmoved(self) -> Estimate? {
  claim if succeeds { (result is not none) == @has_the_same_minutes() }
  claim if succeeds and result is some(after) {
    carries_out(self, after) and after.schedule.bookings == @before.schedule.bookings
  }

  if not @has_the_same_minutes() { return none }
  after = @as_booked(@before.schedule.bookings) else fail Refusal.has_no_plan
  proof the_checks_guard_the_past(@before, after, @present)
  after
}

// Returns the estimate that ends soonest. Fails if the stages that have begun leave no way on.
pub fn Revision.quickest(self) -> Estimate {
  claim if succeeds { carries_out(self, result) }

  earlier = @bills.map(bill => @before.booking_of(bill.pet.id))
  schedule = planner.replan(@bills.map(job_for), earlier, @present, @before.schedule.limits)
    else fail Refusal.has_no_plan
  after = @as_booked(schedule.bookings) else fail Refusal.has_no_plan
  proof the_checks_guard_the_past(@before, after, @present)
  after
}

// Returns the estimate with a saved plan, or none if that fails the checks that the search's would.
pub fn Revision.keeping_to(self, plan: [Booking]) -> Estimate? {
  claim if result is some(after) { carries_out(self, after) }
  claim if Estimate.as_booked(@bills, plan, @prices, @before.schedule.limits) returns kept {
    if kept is some(was) and does_no_harm(@before, was, @present) {
      result is some(after) and identical(after, was)
    }
  }

  after = try @as_booked(plan)
  if not carries_on(after, @before, @present) { return none }
  proof the_checks_guard_the_past(@before, after, @present)
  after
}

fn Revision.as_booked(self, plan: [Booking]) -> Estimate? {
  Estimate.as_booked(@bills, plan, @prices, @before.schedule.limits)
}

fn carries_on(after: Estimate, before: Estimate, present: Size) -> Bool {
  claim if does_no_harm(before, after, present) { result }
  claim if result {
    every i in 0..after.bills.size {
      after.schedule.bookings[i].carries_on_from(before.booking_of(after.bills[i].pet.id), present)
    }
  }

  for at, bill in after.bills {
    earlier = before.booking_of(bill.pet.id)
    if not after.schedule.bookings[at].carries_on_from(earlier, present) { return false }
  }

  true
}

// The estimate has the revision's bills, in the same van, and rewrites nothing that has happened.
pub spec fn carries_out(revision: Revision, after: Estimate) -> Bool {
  (before, bills) = (revision.before, revision.bills)
  after.bills == bills
    and after.schedule.limits == before.schedule.limits
    and can_be_made_again(after, revision.prices)
    and if has_each_pet_once(before.bills) and has_each_pet_once(bills) {
      does_no_harm(before, after, revision.present)
    }
}

// What's saved of an estimate is its bookings, and that's enough.
spec fn can_be_made_again(estimate: Estimate, prices: PriceList) -> Bool {
  (bookings, limits) = (estimate.schedule.bookings, estimate.schedule.limits)
  if Estimate.as_booked(estimate.bills, bookings, prices, limits) returns again {
    again is some(made) and identical(made, estimate)
  }
}

pub spec fn does_no_harm(before: Estimate, after: Estimate, present: Int) -> Bool {
  has_each_pet_once(before.bills)
    and has_each_pet_once(after.bills)
    and keeps_the_past(before, after, present)
    and adds_nothing_to_the_past(before, after, present)
}

fn check_pet(was: Bill, booking: Booking, bills: [Bill], present: Size, cause: Cause) {
  claim succeeds == can_take(was, booking, bills, present, cause)

  if not Stage.all.any(stage => booking.span(stage).has_begun(present)) { return }
  bill =
    bills.first_where(it => it.pet.id == was.pet.id) else fail Refusal.has_come_out(was.pet.title())
  for stage in Stage.all { check_stage(was, booking, bill, stage, present, cause) }
}

// Fails if it's too late for a pet's stage to become what `bill` has.
fn check_stage(was: Bill, booking: Booking, bill: Bill, stage: Stage, present: Size, cause: Cause) {
  claim succeeds == can_become(was, booking, bill, stage, present, cause)

  (name, span, minutes) = (was.pet.title(), booking.span(stage), bill.minutes_in(stage))
  if span.is_over(present) {
    if bill.lines_in(stage) != was.lines_in(stage) { fail Refusal.is_over(name, stage) }
  } else if span.has_begun(present) {
    if stage == :bath and minutes < span.minutes() and cause != :tap(:ahead) {
      fail Refusal.shortens_bath(name)
    }

    if span.from + minutes < present { fail Refusal.ends_in_the_past(name, stage) }
  } else if minutes > 0 {
    is_passed = Stage.all.any(it => Int(it) > Int(stage) and booking.span(it).has_begun(present))
    if is_passed { fail Refusal.is_too_late_for(name, stage) }
  }
}

// A pet that has come out stays, and each of its stages can take the change.
spec fn can_take(was: Bill, booking: Booking, bills: [Bill], present: Int, cause: Cause) -> Bool {
  match bills.first_where(it => it.pet.id == was.pet.id) {
    some(bill) if has_come_out(booking, present) => every stage: Stage {
      can_become(was, booking, bill, stage, present, cause)
    }
    else => not has_come_out(booking, present)
  }
}

spec fn has_come_out(booking: Booking, present: Int) -> Bool {
  any stage: Stage { began_before(booking.span(stage), present) }
}

// The owner's rules for a change to one stage.
spec fn can_become(
  was: Bill,
  booking: Booking,
  bill: Bill,
  stage: Stage,
  present: Int,
  cause: Cause,
) -> Bool {
  span = booking.span(stage)
  end = span.from + stage_minutes(bill.lines, stage)
  if ended_before(span, present) {
    steps_in(bill, stage) == steps_in(was, stage)
  } else if began_before(span, present) {
    end >= present and (stage != :bath or end >= span.to or cause == :tap(:ahead))
  } else {
    end == span.from or every later: Stage {
      Int(later) <= Int(stage) or not began_before(booking.span(later), present)
    }
  }
}

spec fn began_before(span: Span, minute: Int) -> Bool { span.from < span.to and span.from < minute }

spec fn ended_before(span: Span, minute: Int) -> Bool { span.from < span.to and span.to < minute }

spec fn steps_in(bill: Bill, stage: Stage) -> [Line] {
  bill.lines.filter(line => line.step.stage == stage)
}

pub spec fn has_each_pet_once(bills: [Bill]) -> Bool { bills.all_distinct(bill => bill.pet.id) }

// A stage that has begun keeps its start, and one that's over keeps its times, steps and charges.
pub spec fn keeps_the_past(before: Estimate, after: Estimate, present: Int) -> Bool {
  every i in 0..before.bills.size {
    every stage: Stage {
      not began_before(before.schedule.bookings[i].span(stage), present)
        or any j in 0..after.bills.size { is_kept(before, i, after, j, stage, present) }
    }
  }
}

// No other stage starts in the past, and none that's in hand comes to be over.
pub spec fn adds_nothing_to_the_past(before: Estimate, after: Estimate, present: Int) -> Bool {
  every j in 0..after.bills.size {
    every stage: Stage {
      not began_before(after.schedule.bookings[j].span(stage), present)
        or any i in 0..before.bills.size { is_kept(before, i, after, j, stage, present) }
    }
  }
}

spec fn is_kept(
  before: Estimate,
  i: Int,
  after: Estimate,
  j: Int,
  stage: Stage,
  present: Int,
) -> Bool {
  was = before.schedule.bookings[i].span(stage)
  span = after.schedule.bookings[j].span(stage)
  before.bills[i].pet.id == after.bills[j].pet.id
    and began_before(was, present)
    and span.from == was.from
    and if ended_before(was, present) {
      span.to == was.to and steps_in(after.bills[j], stage) == steps_in(before.bills[i], stage)
    } else {
      span.to >= present
    }
}

// This takes her to be ahead, since that lets the most through.
spec fn could_be_taken(before: Estimate, bills: [Bill], present: Int) -> Bool {
  every i in 0..before.bills.size {
    can_take(before.bills[i], before.schedule.bookings[i], bills, present, :tap(:ahead))
  }
}

spec fn is_checked(before: Estimate, after: Estimate, present: Int) -> Bool {
  has_each_pet_once(before.bills)
    and has_each_pet_once(after.bills)
    and could_be_taken(before, after.bills, present)
    and every j in 0..after.bills.size {
      after.schedule.bookings[j].carries_on_from(before.booking_of(after.bills[j].pet.id), present)
    }
}

proof fn the_checks_guard_the_past(before: Estimate, after: Estimate, present: Size) {
  claim if is_checked(before, after, present) {
    keeps_the_past(before, after, present) and adds_nothing_to_the_past(before, after, present)
  }

  if not is_checked(before, after, present) { return }
  prove every i in 0..before.bills.size {
    every j in 0..after.bills.size {
      every stage: Stage { is_kept_if_begun(before, i, after, j, stage, present) }
    }
  } by {
    one_stage_is_kept(before, i, after, j, stage, present)
  }
}

spec fn is_kept_if_begun(
  before: Estimate,
  i: Int,
  after: Estimate,
  j: Int,
  stage: Stage,
  present: Int,
) -> Bool {
  has_begun = began_before(before.schedule.bookings[i].span(stage), present)
    or began_before(after.schedule.bookings[j].span(stage), present)
  if before.bills[i].pet.id == after.bills[j].pet.id and has_begun {
    is_kept(before, i, after, j, stage, present)
  } else {
    true
  }
}

proof fn one_stage_is_kept(
  before: Estimate,
  i: Size,
  after: Estimate,
  j: Size,
  stage: Stage,
  present: Size,
) {
  require is_checked(before, after, present) and i < before.bills.size and j < after.bills.size
  claim is_kept_if_begun(before, i, after, j, stage, present)

  spec was = before.bills[i]
  spec bill = after.bills[j]
  spec earlier = before.schedule.bookings[i]
  spec booking = after.schedule.bookings[j]
  if was.pet.id != bill.pet.id { return }
  prove before.booking_of(bill.pet.id) == some(earlier)
  prove after.bills.first_where(it => it.pet.id == was.pet.id) == some(bill)
  prove booking.span(stage).to - booking.span(stage).from == stage_minutes(bill.lines, stage)
  prove earlier.span(stage).to - earlier.span(stage).from == stage_minutes(was.lines, stage)
  prove if began_before(earlier.span(stage), present) {
    can_become(was, earlier, bill, stage, present, :tap(:ahead))
  }
}
