import ./menu { Service }
import ./pet { Coat, PetSize }

test "a large double coat scales each step in its own way" {
  bill = Bill(Pet { id: 1, size: :large, coat: :double, services: [:flea_bath] }, PriceList {})
  expect bill.lines == [
    Line { step: :fetch, minutes: 3, liters: 0, dollars: 0 },
    Line { step: :flea_soak, minutes: 13, liters: 14, dollars: 22 },
    Line { step: :shampoo, minutes: 20, liters: 40, dollars: 43 },
    Line { step: :dry, minutes: 39, liters: 0, dollars: 17 },
    Line { step: :hand_back, minutes: 2, liters: 0, dollars: 0 },
  ]
  expect (bill.dollars(), bill.liters(), bill.minutes_in(:bath)) == (82, 54, 33)
}

test "a bath and a haircut share a brushing, a shampoo and a drying" {
  bill = Bill(Pet { id: 1, size: :small, services: [:bath, :haircut] }, PriceList {})
  expect (bill.dollars(), bill.liters(), bill.dollars_saved()) == (73, 12, 30)
}

test "the groomer's price replaces the menu's, and half a dollar rounds up" {
  var prices = PriceList {}
  prices.changed[:nails] = 10
  expect Bill(Pet { id: 1, size: :medium, services: [:nail_trim] }, prices).dollars() == 13
}

test "the saving is the difference from buying each service alone" (given: Pet, prices: PriceList) {
  pet = Pet { ..given, mats: :clear }
  chosen = Service.all.filter(service => pet.services.has(service))
  apart = chosen.sum(service => Bill(Pet { ..pet, services: [service] }, prices).dollars())
  bill = Bill(pet, prices)
  expect bill.dollars() + bill.dollars_saved() == apart
}

test "the walks are free, whatever a saved price list says" {
  var prices = PriceList {}
  prices.changed[:hand_back] = 1
  expect Bill(Pet { id: 1, services: [:teeth] }, prices).dollars() == 10
}

// Returns a shampoo's minutes, liters and dollars at each size, smallest first. It's priced at
// $100, so that a change of one percent shows.
fn shampoo_by_size(coat: Coat) -> List<(Size, Size, Size)> {
  var prices = PriceList {}
  prices.changed[:shampoo] = 100
  lines = PetSize.all.map(size => line_for(:shampoo, Pet { id: 1, size, coat }, prices))
  lines.map(line => (line.minutes, line.liters, line.dollars))
}

test shampoo_by_size {
  :smooth => [(8, 12, 100), (10, 18, 125), (13, 27, 160), (16, 36, 200)]
  :wiry   => [(10, 14, 115), (12, 21, 144), (15, 31, 184), (19, 42, 230)]
  :long   => [(11, 16, 130), (13, 24, 163), (17, 35, 208), (21, 47, 260)]
  :curly  => [(12, 17, 140), (14, 26, 175), (18, 37, 224), (23, 51, 280)]
  :double => [(12, 18, 150), (15, 27, 188), (20, 40, 240), (24, 54, 300)]
}

// A few mats take 8, 10, 13 or 16 minutes, by the pet's size.
fn mats_line(size: PetSize, adjustments: [Adjustment]) -> Line {
  Bill(Pet { id: 1, size, mats: :few }, PriceList {}, adjustments: adjustments).lines[1]
}

test "a step's own adjustments add up, and leave it at least a minute" {
  adjustments = [
    Adjustment { pet_id: 1, step: :few_mats },
    Adjustment { pet_id: 1, step: :few_mats, minutes: -14 },
    Adjustment { pet_id: 2, step: :few_mats },
    Adjustment { pet_id: 1, step: :fetch },
  ]
  lines = PetSize.all.map(size => mats_line(size, adjustments))
  expect lines.map(it => (it.minutes, it.extra_minutes)) == [(1, -7), (1, -9), (4, -9), (7, -9)]
}

test "a step that's held at one minute still gains all five" {
  adjustments = [Adjustment { pet_id: 1, step: :few_mats, minutes: -9 }]
  line = mats_line(:small, with_adjustment(adjustments, 1, mats_line(:small, adjustments), 5))
  expect (line.minutes, line.extra_minutes) == (6, -2)
}
