// All that the groomer enters: the pets at this house, and what she takes on to the next.
import json { Json }
import ./agenda { Task }
import ./agreement { Agreement, Terms }
import ./bill {
  Adjustment, Bill, charges_the_same, adjustments_change_no_charge, is_priced_by, minutes_per_tap,
  price_of, water_for, with_adjustment,
}
import ./booking { Booking }
import ./estimate { Estimate, bills_for, no_bath_counts_twice, water_between, water_due }
import ./prices { PriceList }
import ./revision {
  Pace, Refusal, Revision, adds_nothing_to_the_past, carries_out, does_no_harm, has_each_pet_once,
  keeps_the_past,
}
import ./van { Capacity, Limits, Tank }
import ./visit { Visit, has_unique_ids }
import ./wall_clock { WallMinute }

part changes, taps, water

// `house_number` counts the houses that she has left. `tank_as_given` has the level that she last
// gave or arrived with, and `tank_at` has the level now. That's assumed until she first gives one.
// A save from before this was recorded counts as having one, which is why the default is false.
pub data Workday {
  house_number: Int = 0,
  visit: Visit = Visit(),
  tank_as_given: Tank = Tank {},
  is_level_assumed: Bool = false,
  limits: Limits = Limits {},
  prices: PriceList = PriceList {},
  agreement: Agreement? = none,
}

pub Workday is Json { tank_as_given as "tank" }

// Returns how many minutes into the visit it is, which is 0 unless it's under way.
pub fn Workday.present(self, now: WallMinute) -> Size { @agreement?.present(now) else 0 }

pub fn Workday.is_under_way(self, now: WallMinute) -> Bool {
  claim result == (@agreement is some(agreed) and (now > agreed.start or agreed.changed_at > 0))

  booking.is_under_way(@present(now))
}

pub fn Workday.estimate(self) -> Estimate { estimate_for(@visit, @prices, @limits, @agreement) }

// A saved plan fits its pets, unless it was written by hand or with another menu.
pub fn estimate_for(
  visit: Visit,
  prices: PriceList,
  limits: Limits,
  agreement: Agreement?,
) -> Estimate {
  claim result.bills.map(bill => bill.pet) == visit.pets.filter(pet => pet.is_booked())
  claim every bill in result.bills { bill.dollars() == price_of(bill.pet, prices) }
  claim every bill in result.bills { is_priced_by(bill, prices) }
  claim result.call_out == if visit.pets.any(pet => pet.is_booked()) { prices.call_out } else { 0 }
  claim result.schedule.limits == limits

  if agreement is some(agreed) {
    bills = bills_for(visit.pets, prices, agreed.adjustments)
    if Estimate.as_booked(bills, agreed.bookings, prices, limits) is some(kept) { return kept }
  }

  Estimate(visit.pets, prices, limits)
}

// If there's an agreement already, this only gives it the new figures.
pub fn Workday.go_ahead(edit self, start: WallMinute) {
  claim identical(self, Workday { ..old self, agreement: @agreement })
  claim @agreement is some(agreed) and match old @agreement {
    some(earlier) => agreed == Agreement { ..earlier, terms: agreed.terms }
    none => agreed.start == start
  }

  estimate = @estimate()
  terms = Terms.of_estimate(estimate)
  @agreement = match @agreement {
    some(agreed) => Agreement { ..agreed, terms }
    none => Agreement { start, terms, bookings: estimate.schedule.bookings }
  }
}

// The water that came off is back, since it was never taken from `tank_as_given`.
pub fn Workday.start_over(edit self) { @agreement = none }

// Returns false if she has already left that house, as she may have in another tab.
pub fn Workday.leave_house(edit self, house_number: Int, was_done: Bool, now: WallMinute) -> Bool {
  // No other house's pets or water are touched.
  claim result == (house_number == old @house_number)
  claim if house_number != old @house_number { identical(self, old self) }

  claim if result {
    @visit.pets.is_empty() and @house_number > house_number and @agreement is none
  }

  claim identical(@prices, old @prices) and @limits == old @limits
  claim @is_level_assumed == old @is_level_assumed
  claim @tank_as_given.capacity == old @tank_as_given.capacity
  claim @tank_as_given
    == if result and was_done { old @tank_after_visit(now) } else { old @tank_as_given }

  if house_number != @house_number { return false }
  if was_done { @tank_as_given = @tank_after_visit(now) }
  @visit = Visit()
  @agreement = none
  @house_number += 1
  true
}
