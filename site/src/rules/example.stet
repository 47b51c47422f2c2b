// The page first opens outside a house with three dogs, to show how it works.
import ./pet { Pet }
import ./visit { Visit }
import ./workday { Workday }

pub const dogs: List<Pet> = [
  Pet { id: 1, name: "Biscuit", size: :large, coat: :double, services: [:bath, :deshed] },
  Pet { id: 2, name: "Mochi", coat: :curly, fur: :cream, services: [:haircut], mats: :few },
  Pet { id: 3, name: "Pickle", size: :small, fur: :brown, services: [:bath, :nail_trim] },
]

pub fn day() -> Workday {
  claim result.is_level_assumed

  var house = Visit()
  for dog in dogs {
    _ = house.add(:dog)
    house.change(dog.id, added => added = dog)
  }

  Workday { visit: house, is_level_assumed: true }
}
