// When a quote may be shown to the owner.
import ./estimate { Estimate, water_due }
import ./example
import ./menu { Service }
import ./pet { Pet }
import ./van { Tank }
import ./wall_clock { WallMinute }
import ./workday { Workday }

// Only `for_owner` makes one, and the owner's quote can't be drawn without it.
pub type Offer { pub readonly estimate: Estimate, tank: Tank, present: Size }
  // There's enough water to carry it out, from the present minute on.
  claim water_due(@estimate, @present) <= @tank.remaining

// The estimate has to be that of the day's pets.
pub fn for_owner(day: Workday, estimate: Estimate, now: WallMinute) -> Offer? {
  // No bath is promised out of water that she never reported, except to the example's dogs.
  spec is_known_to_do = not day.is_level_assumed or estimate.liters() == 0 or is_the_example(day)
  spec is_enough = estimate.liters_due(day.present(now)) <= day.tank_at(now).remaining
  claim (result is not none) == (is_known_to_do and is_enough and estimate.bills.size > 0)
  claim if result is some(offer) {
    offer.estimate == estimate
      and offer.tank == day.tank_at(now)
      and offer.present == day.present(now)
  }

  if estimate.bills.is_empty() or needs_a_level(day, estimate) { return none }
  (tank, present) = (day.tank_at(now), day.present(now))
  if estimate.balance(tank, present) is :short(_) { return none }
  Offer { estimate, tank, present }
}

pub type Screen = closed | water_question | start_question | quote

// Returns what Show quote opens.
pub fn first_screen(
  day: Workday,
  estimate: Estimate,
  start: WallMinute,
  now: WallMinute,
) -> Screen {
  // No quote opens unasked once the last of its pets should be back inside.
  claim if result == :quote {
    now <= start or any booking in estimate.schedule.bookings { now <= start + booking.back_at() }
  }

  // Nor is she asked about the start any sooner, or before the water.
  claim if result == :start_question {
    every booking in estimate.schedule.bookings { start + booking.back_at() < now }
  }

  claim (result == :water_question) == needs_a_level(day, estimate)
  claim (result is :start_question | :quote) == (for_owner(day, estimate, now) is not none)

  if needs_a_level(day, estimate) { return :water_question }
  if for_owner(day, estimate, now) is none { return :closed }
  if now - start > estimate.schedule.minutes { :start_question } else { :quote }
}

// Says whether she has to give the tank's level before this visit can be quoted.
fn needs_a_level(day: Workday, estimate: Estimate) -> Bool {
  claim result == (day.is_level_assumed and estimate.liters() > 0 and not is_the_example(day))

  is_unchanged =
    day.house_number == 0 and day.visit.pets.map(in_menu_order) == example.dogs.map(in_menu_order)
  day.is_level_assumed and estimate.liters() > 0 and not is_unchanged
}

// A service that's tapped off and on again goes to the end of its pet's list.
fn in_menu_order(pet: Pet) -> Pet {
  Pet { ..pet, services: Service.all.filter(service => pet.services.has(service)) }
}

spec fn is_the_example(day: Workday) -> Bool {
  day.house_number == 0
    and day.visit.pets.size == example.dogs.size
    and every i, pet in day.visit.pets {
      pet == Pet { ..example.dogs[i], services: pet.services } and every service: Service {
        pet.services.has(service) == example.dogs[i].services.has(service)
      }
    }
}
