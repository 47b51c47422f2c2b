// The pets at one house.
import json { Json }
import ./pet { Fur, Pet, Species }

// The planner tries every order of work, which stops feeling instant beyond this many pets.
pub const max_pets = 6

pub type Visit { pub readonly pets: List<Pet> = [], next_id: Int = 1 } where pets.size <= max_pets
pub Visit is Json

pub fn Visit.new() -> Visit { Visit {} }

pub fn Visit.is_full(self) -> Bool { @pets.size >= max_pets }

// Returns the new pet's id, or none if the visit is full. Most cats won't sit in a dryer.
pub fn Visit.add(edit self, species: Species) -> Int? {
  if @is_full() { return none }
  pet = Pet {
    id: @next_id,
    species,
    fur: Fur.all[@next_id.floor_mod(Fur.all.size)],
    services: [:bath],
  }

  @pets.push(if species == :cat { Pet { ..pet, size: :small, is_hand_dried: true } } else { pet })
  @next_id += 1
  pet.id
}

// This does nothing if the pet has gone, as when another tab has removed it.
pub fn Visit.change(edit self, id: Int, make_change: fn(edit Pet)) {
  at = @pets.find_where(pet => pet.id == id) else return
  make_change(edit @pets[at])
}

pub fn Visit.remove(edit self, id: Int) -> Pet? {
  @pets.remove(try @pets.find_where(pet => pet.id == id))
}

// Puts a removed pet back in its place. Returns false if the visit has filled up since.
pub fn Visit.restore(edit self, pet: Pet) -> Bool {
  if @is_full() or @pets.any(other => other.id == pet.id) { return false }
  @pets.insert(@pets.count(other => other.id < pet.id), pet)
  true
}
