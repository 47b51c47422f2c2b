// A visit's money, water and time, worked out together from the same bills.
import ./bill { Bill, Adjustment, Line, price_of, stage_minutes, water_for }
import ./booking { Booking, Job, is_under_way }
import ./menu { Stage }
import ./pet { Pet }
import ./planner
import ./prices { PriceList }
import ./schedule { Schedule, keeps_the_rules }
import ./van { Limits, Tank }

// This is the groomer's working copy. The owner is only shown an Offer.
pub type Estimate {
  pub readonly bills: List<Bill>,
  pub readonly schedule: Schedule,
  pub readonly call_out: Int,
}
  // Each pet is booked for just the steps that it's billed for.
  claim @schedule.bookings.size == @bills.size
  claim every i in 0..@bills.size { is_booked_for(@schedule.bookings[i], @bills[i]) }

// Each stage lasts just as long as its steps. This doesn't use `job_for`, so a mistake there can't
// hide.
pub spec fn is_booked_for(booking: Booking, bill: Bill) -> Bool {
  every stage: Stage {
    booking.span(stage).to - booking.span(stage).from == stage_minutes(bill.lines, stage)
  }
}

pub fn Estimate.new(pets: [Pet], prices: PriceList, limits: Limits) -> Estimate {
  claim result.bills.map(bill => bill.pet) == pets.filter(pet => pet.is_booked())
  claim result.schedule.limits == limits
  claim every bill in result.bills { bill == Bill(bill.pet, prices) }
  claim result.call_out == if pets.any(pet => pet.is_booked()) { prices.call_out } else { 0 }

  // The price that the owner sees for a pet counts each of its steps once.
  claim every bill in result.bills { bill.dollars() == price_of(bill.pet, prices) }

  bills = bills_for(pets, prices, [])
  schedule = planner.plan(bills.map(job_for), limits)
  Estimate { bills, schedule, call_out: call_out_for(bills, prices) }
}

// Keeps to a plan that was made before. Returns none unless that's for just these bills' minutes,
// and keeps the van's rules.
pub fn Estimate.as_booked(
  bills: [Bill],
  bookings: [Booking],
  prices: PriceList,
  limits: Limits,
) -> Estimate? {
  claim (result is not none)
    == (bookings.map(it => it.job) == bills.map(job_for) and keeps_the_rules(bookings, limits))
  claim if result is some(estimate) {
    estimate.bills == bills
      and estimate.schedule.bookings == bookings
      and estimate.schedule.limits == limits
      and estimate.call_out == if bills.is_empty() { 0 } else { prices.call_out }
  }

  if bookings.map(booking => booking.job) != bills.map(job_for) { return none }
  schedule = try Schedule.checked(bookings, limits)
  Estimate { bills, schedule, call_out: call_out_for(bills, prices) }
}

pub fn bills_for(pets: [Pet], prices: PriceList, adjustments: [Adjustment]) -> List<Bill> {
  pets.filter(pet => pet.is_booked()).map(pet => Bill(pet, prices, adjustments: adjustments))
}

fn call_out_for(bills: [Bill], prices: PriceList) -> Int {
  if bills.is_empty() { 0 } else { prices.call_out }
}

pub fn Estimate.booking_of(self, pet_id: Int) -> Booking? {
  claim never panics

  @schedule.bookings[try @bills.find_where(bill => bill.pet.id == pet_id)]
}

pub fn job_for(bill: Bill) -> Job {
  Job {
    prep: bill.minutes_in(:prep),
    bath: bill.minutes_in(:bath),
    dryer: bill.minutes_in(:dryer),
    finish: bill.minutes_in(:finish),
  }
}

// Only the dryer's own step is ever booked as time when the groomer is free for another pet.
pub proof fn hands_on_work_is_never_booked_as_drying(estimate: Estimate, pet: Size) {
  require pet < estimate.bills.size

  spec job = estimate.schedule.bookings[pet].job
  spec lines = estimate.bills[pet].lines
  claim job.dryer == lines.sum(line => if line.step == :dry { line.minutes } else { 0 })
  claim job.prep + job.bath + job.finish
    == lines.sum(line => if line.step == :dry { 0 } else { line.minutes })

  spec booking = estimate.schedule.bookings[pet]
  prove booking.span(:prep).to - booking.span(:prep).from == job.prep
  prove booking.span(:bath).to - booking.span(:bath).from == job.bath
  prove booking.span(:dryer).to - booking.span(:dryer).from == job.dryer
  prove booking.span(:finish).to - booking.span(:finish).from == job.finish
  stages_add_up(lines)
}

proof fn stages_add_up(lines: [Line]) {
  claim stage_minutes(lines, :dryer)
    == lines.sum(line => if line.step == :dry { line.minutes } else { 0 })
  claim stage_minutes(lines, :prep) + stage_minutes(lines, :bath) + stage_minutes(lines, :finish)
    == lines.sum(line => if line.step == :dry { 0 } else { line.minutes })

  if lines.size > 0 { stages_add_up(lines[..lines.size - 1]) }
}

pub fn Estimate.dollars(self) -> Int {
  claim result == @call_out + @bills.sum(bill => bill.lines.sum(line => line.dollars))

  @call_out + @bills.sum(bill => bill.dollars())
}

pub fn Estimate.liters(self) -> Int {
  claim result == water_for_every_step(self)
  claim result == @bills.sum(bill => water_for(bill.pet))

  @bills.sum(bill => bill.liters())
}

pub fn Estimate.dollars_saved(self) -> Int { @bills.sum(bill => bill.dollars_saved()) }

// Returns how much longer the visit would take with one pet in the van at a time, which is how
// long she works while the dryer runs.
pub fn Estimate.minutes_saved(self) -> Int {
  bookings = @schedule.bookings
  work = bookings.flat_map(it => [it.span(:prep), it.span(:bath), it.span(:finish)])
  bookings.sum(it => work.sum(span => span.overlap(it.span(:dryer)).minutes()))
}

// Returns the water of the baths that are over by `present`, and weren't at the minute `since`.
pub fn Estimate.liters_used(self, since: Size, present: Size) -> Size {
  claim result == water_between(self, since, present)

  var liters = 0
  for at, bill in @bills {
    bath = @schedule.bookings[at].span(:bath)
    if bath.is_over(present) and not bath.is_over(since) { liters += bill.liters() }
  }

  liters
}

// Each bath counts once, in full, in the one stretch of time that has its end.
pub spec fn water_between(estimate: Estimate, since: Int, until: Int) -> Int {
  range_list(0, estimate.bills.size).sum(i => {
    bath = estimate.schedule.bookings[i].span(:bath)
    is_between = bath.from < bath.to and since <= bath.to < until
    if is_between { water_for(estimate.bills[i].pet) } else { 0 }
  })
}

// However a visit's time is cut up, the parts have each bath once between them.
pub proof fn no_bath_counts_twice(estimate: Estimate, earlier: Size, later: Size) {
  require earlier <= later
  claim water_between(estimate, 0, earlier) + water_between(estimate, earlier, later)
    == water_between(estimate, 0, later)
  claim water_between(estimate, 0, later) <= estimate.bills.sum(bill => water_for(bill.pet))
}

// Returns the water of the baths that aren't over.
pub fn Estimate.liters_due(self, present: Size) -> Int {
  claim result == water_due(self, present)
  claim if not is_under_way(present) { result == @liters() }

  @liters() - @liters_used(0, present)
}

spec fn water_for_every_step(estimate: Estimate) -> Int {
  estimate.bills.sum(bill => bill.lines.sum(line => line.liters))
}

pub spec fn water_due(estimate: Estimate, present: Int) -> Int {
  water_for_every_step(estimate) - water_between(estimate, 0, present)
}

// The liters by which the tank covers the baths that aren't over, or fails to.
pub type Balance = to_spare(Int) | short(Int)

// `tank` is as it stands at the present minute.
pub fn Estimate.balance(self, tank: Tank, present: Size) -> Balance {
  spec due = water_due(self, present)
  claim match result {
    :to_spare(liters) => due <= tank.remaining and liters + due == tank.remaining
    :short(liters) => due > tank.remaining and tank.remaining + liters == due
  }

  spare = tank.remaining - @liters_due(present)
  if spare >= 0 { :to_spare(spare) } else { :short(-spare) }
}

// Returns the tank as Visit done would leave it, or none if that isn't offered. A visit that's
// under way has used water already, so there has to be a way to finish it even if it's short.
pub fn Estimate.tank_if_done(self, tank: Tank, present: Size) -> Tank? {
  spec due = water_due(self, present)
  claim (result is not none) == (is_under_way(present) or due <= tank.remaining)
  claim if result is some(left) {
    left.remaining == max(tank.remaining - due, 0) and left.capacity == tank.capacity
  }

  match @balance(tank, present) {
    :to_spare(liters) => Tank { ..tank, remaining: liters }
    :short(_) => if is_under_way(present) { Tank { ..tank, remaining: 0 } } else { none }
  }
}
