// All that the groomer enters, which is kept in the browser, and the estimate that follows from it.
import json { Json }
import storage
import ./rules/estimate { Estimate }
import ./rules/pet { Pet }
import ./rules/prices { PriceList }
import ./rules/van { Limits, Tank }
import ./rules/visit { Visit }

data Saved {
  visit: Visit = Visit(),
  tank: Tank = Tank {},
  limits: Limits = Limits {},
  prices: PriceList = PriceList {},
}

Saved is Json

live store = storage.slot("curbside", Saved { visit: example_visit() })

pub live visit = @store.value.visit
pub live tank = @store.value.tank
pub live limits = @store.value.limits
pub live prices = @store.value.prices
pub live estimate = Estimate(@visit.pets, @prices, @limits)

// The page first opens outside a house with three dogs, to show how it works.
fn example_visit() -> Visit {
  dogs = [
    Pet { id: 1, name: "Biscuit", size: :large, coat: :double, services: [:bath, :deshed] },
    Pet { id: 2, name: "Mochi", coat: :curly, services: [:haircut], mats: :few },
    Pet { id: 3, name: "Pickle", size: :small, services: [:bath, :nail_trim] },
  ]
  var house = Visit()
  for dog in dogs {
    _ = house.add(:dog)
    house.change(dog.id, added => added = dog)
  }

  house
}
