// All that the groomer enters: the pets at this house, and what she takes on to the next.
import json { Json }
import ./agenda { Task }
import ./agreement { Agreement, Terms }
import ./bill {
  Adjustment, Bill, charges_the_same, adjustments_change_no_charge, is_priced_by, minutes_per_tap,
  price_of, water_for, with_adjustment,
}
import ./booking { Booking }
import ./estimate { Estimate, bills_for, no_bath_counts_twice, water_between }
import ./prices { PriceList }
import ./revision {
  Pace, Refusal, Revision, adds_nothing_to_the_past, carries_out, does_no_harm, has_each_pet_once,
  keeps_the_past,
}
import ./van { Capacity, Limits, Tank }
import ./visit { Visit, has_unique_ids }
import ./wall_clock { WallMinute }

part changes, taps, water

// `house_number` counts the houses that she has left. The tank's level is assumed until she gives
// one. A save from before that was recorded counts as having one, which is why the default is
// false. `tank` stays as she left or gave it until the visit is done, and `tank_at` follows the
// baths.
pub data Workday {
  house_number: Int = 0,
  visit: Visit = Visit(),
  tank: Tank = Tank {},
  is_level_assumed: Bool = false,
  limits: Limits = Limits {},
  prices: PriceList = PriceList {},
  agreement: Agreement? = none,
}

pub Workday is Json

// Returns how many minutes into the visit it is, which is 0 unless it's under way.
pub fn Workday.present(self, now: WallMinute) -> Size { @agreement?.present(now) else 0 }

pub fn Workday.is_under_way(self, now: WallMinute) -> Bool { booking.is_under_way(@present(now)) }

pub fn Workday.estimate(self) -> Estimate { estimate_for(@visit, @prices, @limits, @agreement) }

// A saved plan fits its pets, unless it was written by hand or with another menu.
pub fn estimate_for(
  visit: Visit,
  prices: PriceList,
  limits: Limits,
  agreement: Agreement?,
) -> Estimate {
  claim result.bills.map(bill => bill.pet) == visit.pets.filter(pet => pet.is_booked())
  claim every bill in result.bills { bill.dollars() == price_of(bill.pet, prices) }
  claim every bill in result.bills { is_priced_by(bill, prices) }
  claim result.call_out == if visit.pets.any(pet => pet.is_booked()) { prices.call_out } else { 0 }
  claim result.schedule.limits == limits

  if agreement is some(agreed) {
    bills = bills_for(visit.pets, prices, agreed.adjustments)
    if Estimate.as_booked(bills, agreed.bookings, prices, limits) is some(kept) { return kept }
  }

  Estimate(visit.pets, prices, limits)
}

// If there's an agreement already, this only gives it the new figures.
pub fn Workday.go_ahead(edit self, start: WallMinute) {
  claim identical(self, Workday { ..old self, agreement: @agreement })
  claim @agreement is some(agreed) and match old @agreement {
    some(earlier) => agreed == Agreement { ..earlier, terms: agreed.terms }
    none => agreed.start == start
  }

  estimate = @estimate()
  terms = Terms.of_estimate(estimate)
  @agreement = match @agreement {
    some(agreed) => Agreement { ..agreed, terms }
    none => Agreement { start, terms, bookings: estimate.schedule.bookings }
  }
}

// The water that came off is back, since it was never taken from `tank`.
pub fn Workday.start_over(edit self) { @agreement = none }

// Returns false if she has already left that house, as she may have in another tab.
pub fn Workday.leave_house(edit self, house_number: Int, was_done: Bool, now: WallMinute) -> Bool {
  // No other house's pets or water are touched.
  claim result == (house_number == old @house_number)
  claim if house_number != old @house_number { identical(self, old self) }

  claim if result {
    @visit.pets.is_empty() and @house_number > house_number and @agreement is none
  }

  claim identical(@prices, old @prices) and @limits == old @limits
  claim @tank.capacity == old @tank.capacity and @is_level_assumed == old @is_level_assumed

  // The tank loses just the water of the pets that were groomed, apart from baths that are over.
  spec whole = (old @visit.pets).filter(pet => pet.is_booked()).sum(pet => water_for(pet))
  spec needed = whole - water_between(old @estimate(), 0, old @present(now))
  spec level = if result and was_done { old @tank_at(now).remaining } else { old @tank.remaining }
  spec is_done = result and was_done and (needed <= level or old @is_under_way(now))
  claim @tank.remaining == if is_done { max(level - needed, 0) } else { level }

  // Visit done never leaves more than Liters left showed. Nor does a visit that's under way hand on
  // any water that one of its baths still needs.
  claim if result and was_done { @tank.remaining <= old @tank_at(now).remaining }
  claim if result and was_done and old @is_under_way(now) and @tank.remaining > 0 {
    @tank.remaining + needed <= old @tank_at(now).remaining
  }

  // From the last level that she gave, it never loses more than the baths that weren't over then.
  spec given_at = old @agreement?.level_given_at else 0
  claim if result and was_done {
    old @tank.remaining - @tank.remaining <= whole - water_between(old @estimate(), 0, given_at)
  }

  if house_number != @house_number { return false }
  if was_done {
    (estimate, tank, present) = (@estimate(), @tank_at(now), @present(now))
    proof no_bath_counts_twice(estimate, given_at, present)
    prove estimate.bills.sum(bill => water_for(bill.pet)) == whole
    @tank = estimate.tank_if_done(tank, present) else tank
  }

  @visit = Visit()
  @agreement = none
  @house_number += 1
  true
}
