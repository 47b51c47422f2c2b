const pets: List<Pet> = [
  Pet { id: 1, size: :small, services: [:bath] },
  Pet { id: 2, size: :giant, services: [:bath], is_postponed: true },
  Pet { id: 3 },
  Pet { id: 4, size: :small, services: [:bath, :flea_bath] },
]

test "the totals cover the pets that are booked today, and the call-out" {
  estimate = Estimate(pets, PriceList {}, Limits {})
  expect estimate.bills.map(bill => (bill.pet.id, bill.dollars())) == [(1, 35), (4, 49)]
  expect (estimate.dollars(), estimate.dollars_saved(), estimate.liters()) == (99, 25, 30)

  // Alone they take 36 and 44 minutes. The first one's drying is hidden by work on the second.
  expect (estimate.schedule.minutes, estimate.minutes_saved()) == (62, 18)
}

test "the last drop of water can be quoted, and no more" {
  estimate = Estimate(pets, PriceList {}, Limits {})
  expect estimate.balance(Tank { remaining: 30 }, 0) == :to_spare(0)
  expect estimate.tank_if_done(Tank { remaining: 30 }, 0) == Tank { remaining: 0 }
  expect estimate.balance(Tank { remaining: 29 }, 0) == :short(1)
}

test "there's no call-out to pay when nothing is booked" {
  expect Estimate([Pet { id: 1 }], PriceList {}, Limits {}).dollars() == 0
}
