// The pets at one house.
import json { Json }
import ./pet { Fur, Pet, Species }

// The planner tries every order of work, which stops feeling instant beyond this many pets.
pub const max_pets = 6

pub type Visit { pub readonly pets: List<Pet> = [], next_id: Int = 1 } where pets.size <= max_pets
pub Visit is Json

// The page finds a pet's price and its ticket by its id, so no two pets may have the same one. This
// isn't a claim of the type, since a save that broke it would be dropped, prices and all.
pub spec fn has_unique_ids(visit: Visit) -> Bool {
  visit.pets.all_distinct(pet => pet.id) and every pet in visit.pets { pet.id < visit.next_id }
}

pub fn Visit.new() -> Visit {
  claim has_unique_ids(result)

  Visit {}
}

// Numbers the pets afresh, unless their ids are sound.
pub fn Visit.mend_ids(edit self) {
  claim has_unique_ids(self)
  claim if has_unique_ids(old self) { self == old self }

  if @are_ids_sound() { return }
  @pets = List.filled_by(@pets.size, at => Pet { ..@pets[at], id: at + 1 })
  @next_id = @pets.size + 1
}

fn Visit.are_ids_sound(self) -> Bool {
  for at, pet in @pets {
    if pet.id >= @next_id or @pets[..at].any(earlier => earlier.id == pet.id) { return false }
  }

  true
}

pub fn Visit.is_full(self) -> Bool { @pets.size >= max_pets }

// Returns the new pet's id, or none if the visit is full. Most cats won't sit in a dryer.
pub fn Visit.add(edit self, species: Species) -> Int? {
  claim if has_unique_ids(old self) { has_unique_ids(self) }
  claim (result is none) == (old @pets.size == max_pets)
  claim if result is none { @pets == old @pets } else { @pets[..@pets.size - 1] == old @pets }
  claim if result is some(id) { @pets.any(pet => pet.id == id and pet.species == species) }

  if @is_full() { return none }
  pet = Pet {
    id: @next_id,
    species,
    fur: Fur.all[@next_id.floor_mod(Fur.all.size)],
    services: [:bath],
  }

  @pets.push(if species == :cat { Pet { ..pet, size: :small, is_hand_dried: true } } else { pet })
  @next_id += 1
  pet.id
}

// This does nothing if the pet has gone, as when another tab has removed it. The id is kept.
pub fn Visit.change(edit self, id: Int, make_change: fn(edit Pet)) {
  claim if has_unique_ids(old self) { has_unique_ids(self) }
  claim @pets.size == old @pets.size
  claim every i, pet in old @pets { pet.id == id or @pets[i] == pet }

  at = @pets.find_where(pet => pet.id == id) else return
  make_change(edit @pets[at])
  @pets[at].id = id
}

pub fn Visit.remove(edit self, id: Int) -> Pet? {
  claim if has_unique_ids(old self) { has_unique_ids(self) }
  claim match result {
    some(pet) => pet.id == id and is_permutation(old @pets, @pets + [pet])
    none => @pets == old @pets and not @pets.any(pet => pet.id == id)
  }

  @pets.remove(try @pets.find_where(pet => pet.id == id))
}

// Puts a removed pet back in its place. Returns false if the visit has filled up since, or the pet
// wasn't removed from it.
pub fn Visit.restore(edit self, pet: Pet) -> Bool {
  claim if has_unique_ids(old self) { has_unique_ids(self) }
  claim if result { is_permutation(@pets, old @pets + [pet]) } else { @pets == old @pets }

  if @is_full() or pet.id >= @next_id or @pets.any(other => other.id == pet.id) { return false }
  @pets.insert(@pets.count(other => other.id < pet.id), pet)
  true
}
