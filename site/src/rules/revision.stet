// Which changes a visit that's under way can still take, and the plan that each leads to.
import ./bill { Bill }
import ./booking { Booking }
import ./estimate { Estimate, job_for }
import ./menu { Stage }
import ./planner

// Why a change is refused. The text is a pet's name.
pub type Refusal =
  | has_come_out(Text)
  | is_over(Text, Stage)
  | is_too_late_for(Text, Stage)
  | shortens_bath(Text)
  | ends_in_the_past(Text, Stage)
  | changes_setup
  | has_no_plan

// Returns a booking for each of the changed bills.
pub fn rebook(before: Estimate, bills: [Bill], present: Size) -> List<Booking> {
  bookings = before.schedule.bookings
  for at, was in before.bills {
    if not bookings[at].span(:prep).has_begun(present) { continue }
    bill = bills.first_where(it => it.pet.id == was.pet.id)
      else fail Refusal.has_come_out(was.pet.title())
    for stage in Stage.all { check_stage(was, bookings[at], bill, stage, present) }
  }

  jobs = bills.map(job_for)
  is_same_work = bills.map(it => it.pet.id) == before.bills.map(it => it.pet.id)
    and jobs == bookings.map(it => it.job)
  if is_same_work { return bookings }

  earlier = bills.map(bill => before.booking_of(bill.pet.id))
  schedule =
    planner.replan(jobs, earlier, present, before.schedule.limits) else fail Refusal.has_no_plan
  schedule.bookings
}

// Fails if it's too late for a pet's stage to become what `bill` has.
fn check_stage(was: Bill, booking: Booking, bill: Bill, stage: Stage, present: Size) {
  (name, span, minutes) = (was.pet.title(), booking.span(stage), bill.minutes_in(stage))
  if span.is_over(present) {
    if bill.lines_in(stage) != was.lines_in(stage) { fail Refusal.is_over(name, stage) }
  } else if span.has_begun(present) {
    if stage == :bath and minutes < span.minutes() { fail Refusal.shortens_bath(name) }
    if span.from + minutes < present { fail Refusal.ends_in_the_past(name, stage) }
  } else if minutes > 0 {
    is_passed = Stage.all.any(it => Int(it) > Int(stage) and booking.span(it).has_begun(present))
    if is_passed { fail Refusal.is_too_late_for(name, stage) }
  }
}
