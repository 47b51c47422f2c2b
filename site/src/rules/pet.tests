test "a step that two services share is listed once" {
  pet = Pet { id: 1, services: [:deshed, :bath] }
  expect pet.steps() == [:fetch, :ears, :brush, :shampoo, :condition, :dry, :rake, :hand_back]
  expect pet.services_with(:shampoo) == [:bath, :deshed]
  expect pet.services_with(:rake) == [:deshed]
}

test "hand drying takes the dryer's place, and only after a bath" {
  var pet = Pet { id: 1, services: [:flea_bath], is_hand_dried: true }
  expect pet.steps() == [:fetch, :flea_soak, :shampoo, :hand_dry, :hand_back]
  expect pet.services_with(:hand_dry) == [:flea_bath]
  pet.services = [:nail_trim]
  expect pet.steps() == [:fetch, :nails, :hand_back]
}

test "mats can be removed with no other service" {
  expect Pet { id: 1, mats: :heavy }.steps() == [:fetch, :heavy_mats, :hand_back]
}

test "a pet with nothing chosen stays indoors" { expect Pet { id: 1 }.steps().is_empty() }

test "a service that's chosen twice is kept once, and dropped at one go" {
  var pet = Pet { id: 1, services: [:teeth] }
  pet.choose(:bath, true)
  pet.choose(:bath, true)
  expect pet.services == [:teeth, :bath]
  pet.choose(:bath, false)
  expect pet.services == [:teeth]
}

// Water is rounded up to whole liters, which would hide a small change from the tests of bills.
test "each size has its weight and its share of water" {
  expect PetSize.all.map(size => "{size.label}, {size.weight}: {size.water_percent}%") == [
    "Small, to 10 kg: 100%",
    "Medium, to 25 kg: 150%",
    "Large, to 40 kg: 220%",
    "Giant, over 40 kg: 300%",
  ]
}
