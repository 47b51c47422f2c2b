fn full_visit() -> Visit {
  var visit = Visit()
  for _ in 0..6 { _ = visit.add(:dog) }

  visit
}

test "a seventh pet is turned away" {
  var visit = full_visit()
  expect visit.add(:cat) is none
}

test "a removed pet goes back in its place, but only once" {
  var visit = full_visit()
  pet = visit.remove(3) else panic("it was added")
  _ = visit.remove(1)
  expect visit.restore(pet)
  expect not visit.restore(pet)
  expect visit.pets.map(it => it.id) == [2, 3, 4, 5, 6]
}

test "a removed pet can't come back once its place is taken" {
  var visit = full_visit()
  pet = visit.remove(6) else panic("it was added")
  expect visit.add(:cat) == 7
  expect not visit.restore(pet)
}

test "a pet can't be put back with an id that a new pet would be given" {
  var visit = Visit()
  expect not visit.restore(Pet { id: 1 })
  expect visit.add(:dog) == 1
}

test "a change can't give a pet another's id" {
  var visit = full_visit()
  visit.change(2, pet => pet = Pet { id: 1, name: "Rex" })
  expect visit.pets[1] == Pet { id: 2, name: "Rex" }
}
