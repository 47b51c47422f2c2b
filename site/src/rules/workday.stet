// All that the groomer enters: the pets at this house, and what she takes on to the next.
import json { Json }
import ./agenda { Task }
import ./agreement { Agreement, Terms }
import ./bill {
  Bill, charges_the_same, adjustments_change_no_charge, is_priced_by, minutes_per_tap, price_of,
  water_for, with_adjustment,
}
import ./estimate { Estimate, bills_for, no_bath_counts_twice, water_between }
import ./prices { PriceList }
import ./revision { Refusal, adds_nothing_to_the_past, has_each_pet_once, keeps_the_past }
import ./van { Capacity, Limits, Tank }
import ./visit { Visit, has_unique_ids }
import ./wall_clock { WallMinute }

part water

// `house_number` counts the houses that she has left. The tank's level is assumed until she gives
// one. A save from before that was recorded counts as having one, which is why the default is
// false. `tank` stays as she left or gave it until the visit is done, and `tank_at` follows the
// baths.
pub data Workday {
  house_number: Int = 0,
  visit: Visit = Visit(),
  tank: Tank = Tank {},
  is_level_assumed: Bool = false,
  limits: Limits = Limits {},
  prices: PriceList = PriceList {},
  agreement: Agreement? = none,
}

pub Workday is Json

// Returns how many minutes into the visit it is, which is 0 unless it's under way.
pub fn Workday.present(self, now: WallMinute) -> Size { @agreement?.present(now) else 0 }

pub fn Workday.estimate(self) -> Estimate { estimate_for(@visit, @prices, @limits, @agreement) }

// A saved plan fits its pets, unless it was written by hand or with another menu.
pub fn estimate_for(
  visit: Visit,
  prices: PriceList,
  limits: Limits,
  agreement: Agreement?,
) -> Estimate {
  claim result.bills.map(bill => bill.pet) == visit.pets.filter(pet => pet.is_booked())
  claim every bill in result.bills { bill.dollars() == price_of(bill.pet, prices) }
  claim every bill in result.bills { is_priced_by(bill, prices) }
  claim result.call_out == if visit.pets.any(pet => pet.is_booked()) { prices.call_out } else { 0 }
  claim result.schedule.limits == limits

  if agreement is some(agreed) {
    bills = bills_for(visit.pets, prices, agreed.adjustments)
    if Estimate.as_booked(bills, agreed.bookings, prices, limits) is some(kept) { return kept }
  }

  Estimate(visit.pets, prices, limits)
}

// If there's an agreement already, this only gives it the new figures.
pub fn Workday.go_ahead(edit self, start: WallMinute) {
  claim identical(self, Workday { ..old self, agreement: @agreement })
  claim @agreement is some(agreed) and match old @agreement {
    some(earlier) => agreed == Agreement { ..earlier, terms: agreed.terms }
    none => agreed.start == start
  }

  estimate = @estimate()
  terms = Terms.of_estimate(estimate)
  @agreement = match @agreement {
    some(agreed) => Agreement { ..agreed, terms }
    none => Agreement { start, terms, bookings: estimate.schedule.bookings }
  }
}

// Fails with a Refusal, and changes nothing, if it's too late for that change.
pub fn Workday.change_visit<R>(edit self, now: WallMinute, make_change: fn(edit Visit) -> R) -> R {
  claim if fails { identical(self, old self) } else { follows_on(old self, self, now) }

  var visit = copy @visit
  answer = make_change(edit visit)
  @replan(visit, none, now)
  answer
}

// A tap on +5 min or −5 min, with the minutes that it adds to her step in hand.
data Tap { task: Task, minutes: Int }

// Lengthens her hands-on step in hand, if she has one.
pub fn Workday.run_late(edit self, now: WallMinute) {
  claim if fails { identical(self, old self) } else { follows_on(old self, self, now) }
  claim @visit == old @visit

  task = agenda.step_in_hand(agenda.tasks(@estimate()), @present(now)) else return
  @replan(copy @visit, Tap { task, minutes: minutes_per_tap }, now)
}

// Shortens her hands-on step in hand, if it has any minutes to spare.
pub fn Workday.run_ahead(edit self, now: WallMinute) {
  claim if fails { identical(self, old self) } else { follows_on(old self, self, now) }
  claim @visit == old @visit

  // The visit ends no later, and each step has the same price and water.
  claim if (old self).estimate() returns was and @estimate() returns revised {
    revised.schedule.minutes <= was.schedule.minutes
  }

  claim if (old self).estimate() returns was and @estimate() returns revised {
    bills_the_same(was, revised)
  }

  (before, present) = (@estimate(), @present(now))
  sheet = agenda.tasks(before)
  task = agenda.step_in_hand(sheet, present) else return
  spare = agenda.minutes_to_spare(sheet, present)
  if spare <= 0 { return }
  @replan(copy @visit, Tap { task, minutes: -spare }, now)
  proof adjustments_change_no_charge(@prices)
}

spec fn bills_the_same(a: Estimate, b: Estimate) -> Bool {
  a.call_out == b.call_out and a.bills.size == b.bills.size and every i in 0..a.bills.size {
    a.bills[i].pet == b.bills[i].pet and charges_the_same(a.bills[i], b.bills[i])
  }
}

fn Workday.replan(edit self, take visit: Visit, tap: Tap?, now: WallMinute) {
  claim if fails { identical(self, old self) } else { follows_on(old self, self, now) }
  claim if succeeds { @visit == visit }
  claim if tap is some(it) and it.minutes < 0 and old @present(now) > 0 {
    if (old self).estimate() returns was and @estimate() returns revised {
      revised.schedule.minutes <= was.schedule.minutes
    }
  }

  agreed = @agreement else {
    @visit = visit
    return
  }

  adjustments = match tap {
    some(Tap { task, minutes }) =>
      with_adjustment(agreed.adjustments, task.pet.id, task.line, minutes)
    none => copy agreed.adjustments
  }

  before_taps = tap.map(it => {
    agreed.plan_before_taps_on(it.task.pet.id, it.task.line.step) else @estimate().schedule.bookings
  })

  present = agreed.present(now)
  estimate = if present == 0 {
    Estimate(visit.pets, @prices, @limits)
  } else {
    (before, bills) = (@estimate(), bills_for(visit.pets, @prices, adjustments))
    proof each_pet_is_billed_once(@visit, before.bills)
    proof each_pet_is_billed_once(visit, bills)
    revision.revise(
      before,
      bills,
      @prices,
      present,
      tap is some(it) and it.minutes < 0,
      before_taps,
    )
  }

  bookings = estimate.schedule.bookings
  is_unmoved = tap is none and bookings == agreed.bookings
  bookings_before_taps = if is_unmoved { copy agreed.bookings_before_taps } else { before_taps }
  @agreement = Agreement {
    ..copy agreed,
    bookings,
    adjustments,
    changed_at: present,
    bookings_before_taps,
  }

  @visit = visit

  // From now on, the page works from the estimate that was just checked.
  prove if present > 0 {
    if @estimate() returns kept { identical(kept, estimate) }
  }
}

proof fn each_pet_is_billed_once(visit: Visit, bills: [Bill]) {
  require bills.map(bill => bill.pet) == visit.pets.filter(pet => pet.is_booked())
  claim if has_unique_ids(visit) { has_each_pet_once(bills) }
}

// A change leaves alone the tank, what was agreed, and all that has happened.
spec fn follows_on(before: Workday, after: Workday, now: WallMinute) -> Bool {
  identical(after, Workday { ..before, visit: after.visit, agreement: after.agreement })
    and after.present(now) == before.present(now)
    and after.agreement?.start == before.agreement?.start
    and after.agreement?.terms == before.agreement?.terms
    and after.agreement?.level_given_at == before.agreement?.level_given_at
    and if before.present(now) > 0
        and has_unique_ids(before.visit)
        and has_unique_ids(after.visit) {
          if before.estimate() returns was and after.estimate() returns revised {
            keeps_the_past(was, revised, before.present(now))
              and adds_nothing_to_the_past(was, revised, before.present(now))
          }
        }
}

// What can't change while a visit is under way.
pub data Setup { prices: PriceList, limits: Limits, capacity: Capacity }

pub fn Workday.change_setup(edit self, now: WallMinute, make_change: fn(edit Setup)) {
  claim if old @present(now) > 0 { identical(self, old self) }

  var setup = Setup { prices: @prices, limits: @limits, capacity: @tank.capacity }
  make_change(edit setup)
  if @present(now) > 0 {
    is_same = setup.limits == @limits and setup.capacity == @tank.capacity
    if is_same and setup.prices.charges_the_same(@prices) { return }
    fail Refusal.changes_setup
  }

  @prices = setup.prices
  @limits = setup.limits
  @tank = @tank.resized(setup.capacity)
  @replan(copy @visit, none, now)
}

// The water that came off is back, since it was never taken from `tank`.
pub fn Workday.start_over(edit self) { @agreement = none }

// Returns false if she has already left that house, as she may have in another tab.
pub fn Workday.leave_house(edit self, house_number: Int, was_done: Bool, now: WallMinute) -> Bool {
  // No other house's pets or water are touched.
  claim result == (house_number == old @house_number)
  claim if house_number != old @house_number { identical(self, old self) }

  claim if result {
    @visit.pets.is_empty() and @house_number > house_number and @agreement is none
  }

  claim identical(@prices, old @prices) and @limits == old @limits
  claim @tank.capacity == old @tank.capacity and @is_level_assumed == old @is_level_assumed

  // The tank loses just the water of the pets that were groomed, apart from baths that are over.
  spec whole = (old @visit.pets).filter(pet => pet.is_booked()).sum(pet => water_for(pet))
  spec needed = whole - water_between(old @estimate(), 0, old @present(now))
  spec level = if result and was_done { old @tank_at(now).remaining } else { old @tank.remaining }
  spec is_done = result and was_done and (needed <= level or old @present(now) > 0)
  claim @tank.remaining == if is_done { max(level - needed, 0) } else { level }

  // Visit done never leaves more than Liters left showed. Nor does a visit that's under way hand on
  // any water that one of its baths still needs.
  claim if result and was_done { @tank.remaining <= old @tank_at(now).remaining }
  claim if result and was_done and old @present(now) > 0 and @tank.remaining > 0 {
    @tank.remaining + needed <= old @tank_at(now).remaining
  }

  // From the last level that she gave, it never loses more than the baths that weren't over then.
  spec given_at = old @agreement?.level_given_at else 0
  claim if result and was_done {
    old @tank.remaining - @tank.remaining <= whole - water_between(old @estimate(), 0, given_at)
  }

  if house_number != @house_number { return false }
  if was_done {
    (estimate, tank, present) = (@estimate(), @tank_at(now), @present(now))
    proof no_bath_counts_twice(estimate, given_at, present)
    prove estimate.bills.sum(bill => water_for(bill.pet)) == whole
    @tank = estimate.tank_if_done(tank, present) else tank
  }

  @visit = Visit()
  @agreement = none
  @house_number += 1
  true
}
