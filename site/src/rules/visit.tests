fn full_visit() -> Visit {
  var visit = Visit()
  for _ in 0..6 { _ = visit.add(:dog) }

  visit
}

test "a seventh pet is turned away" {
  var visit = full_visit()
  expect visit.add(:cat) is none
}

test "a removed pet goes back in its place, but only once" {
  var visit = full_visit()
  pet = visit.remove(3) else panic("it was added")
  _ = visit.remove(1)
  expect visit.restore(pet)
  expect not visit.restore(pet)
  expect visit.pets.map(it => it.id) == [2, 3, 4, 5, 6]
}

test "a removed pet can't come back once its place is taken" {
  var visit = full_visit()
  pet = visit.remove(6) else panic("it was added")
  expect visit.add(:cat) == 7
  expect not visit.restore(pet)
}
