import ./menu { Service }

test "a large double coat scales each step in its own way" {
  bill = Bill(Pet { id: 1, size: :large, coat: :double, services: [:flea_bath] }, PriceList {})
  expect bill.lines == [
    Line { step: :fetch, minutes: 3, liters: 0, dollars: 0 },
    Line { step: :flea_soak, minutes: 13, liters: 14, dollars: 22 },
    Line { step: :shampoo, minutes: 20, liters: 40, dollars: 43 },
    Line { step: :dry, minutes: 39, liters: 0, dollars: 17 },
    Line { step: :hand_back, minutes: 2, liters: 0, dollars: 0 },
  ]
  expect (bill.dollars(), bill.liters(), bill.minutes_in(:bath)) == (82, 54, 33)
}

test "a bath and a haircut share a brushing, a shampoo and a drying" {
  bill = Bill(Pet { id: 1, size: :small, services: [:bath, :haircut] }, PriceList {})
  expect (bill.dollars(), bill.liters(), bill.dollars_saved()) == (73, 12, 30)
}

test "the groomer's price replaces the menu's, and half a dollar rounds up" {
  var prices = PriceList {}
  prices.changed[:nails] = 10
  expect Bill(Pet { id: 1, size: :medium, services: [:nail_trim] }, prices).dollars() == 13
}

test "the saving is the difference from buying each service alone" (given: Pet, prices: PriceList) {
  pet = Pet { ..given, mats: :clear }
  chosen = Service.all.filter(service => pet.services.has(service))
  apart = chosen.sum(service => Bill(Pet { ..pet, services: [service] }, prices).dollars())
  bill = Bill(pet, prices)
  expect bill.dollars() + bill.dollars_saved() == apart
}

test "the walks are free, whatever a saved price list says" {
  var prices = PriceList {}
  prices.changed[:hand_back] = 1
  expect Bill(Pet { id: 1, services: [:teeth] }, prices).dollars() == 10
}
