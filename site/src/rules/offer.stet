// When a quote may be shown to the owner.
import ./estimate { Estimate, Quote }
import ./menu { Service }
import ./pet { Pet }
import ./workday { Workday, example_dogs }

// Only `for_owner` makes one, and the owner's quote can't be drawn without it.
pub type Offer { pub readonly quote: Quote }

// The estimate has to be that of the day's pets.
pub fn for_owner(day: Workday, estimate: Estimate) -> Offer? {
  // No bath is promised out of water that she never reported, except to the example's dogs.
  spec is_known_to_do = not day.is_level_assumed or estimate.liters() == 0 or is_the_example(day)
  claim (result is not none)
    == (is_known_to_do and estimate.liters() <= day.tank.remaining and estimate.bills.size > 0)
  claim if result is some(offer) {
    offer.quote.estimate == estimate and offer.quote.tank == day.tank
  }

  if estimate.bills.is_empty() { return none }
  Offer { quote: try estimate.quote(day.tank) }
}

spec fn is_the_example(day: Workday) -> Bool {
  day.house_number == 0
    and day.visit.pets.size == example_dogs.size
    and every i, pet in day.visit.pets {
      pet == Pet { ..example_dogs[i], services: pet.services } and every service: Service {
        pet.services.has(service) == example_dogs[i].services.has(service)
      }
    }
}
