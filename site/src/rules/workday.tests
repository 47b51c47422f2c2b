import ./helpers { agreed_example }

test "a saved plan that doesn't fit its pets gives way to a fresh one" {
  var day = agreed_example()
  day.visit.change(2, pet => pet.mats = :heavy)
  expect day.estimate() == Estimate(day.visit.pets, day.prices, day.limits)
}
