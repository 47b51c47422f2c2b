import ./booking { Span }
import ./helpers { agreed_example, same_stage, start, work_in }

// Biscuit's bath is from minute 16 to 44. Mochi's prep is from 44 to 71, and 17 without her mats.
test "a stage in hand may end at the present minute, but a bath can't get shorter at all" {
  var day = agreed_example()
  expect day.change_visit(
    start + 17,
    it => it.change(1, pet => pet.choose(:deshed, false)),
  ) fails Refusal.shortens_bath("Biscuit")
  expect day.change_visit(
    start + 62,
    it => it.change(2, pet => pet.mats = :clear),
  ) fails Refusal.ends_in_the_past("Mochi", :prep)
  day.change_visit(start + 61, it => it.change(2, pet => pet.mats = :clear))
  expect same_stage(work_in(day), 2, :prep)?.span == Span { from: 44, to: 61 }
}

// The nails are done at minute 8, and the walk back begins.
test "a bath can be added until the finish has begun" {
  var day = Workday {}
  _ = day.visit.add(:cat)
  day.visit.change(1, pet => pet.services = [:nail_trim])
  day.go_ahead(start)
  expect day.change_visit(
    start + 9,
    it => it.change(1, pet => pet.choose(:flea_bath, true)),
  ) fails Refusal.is_too_late_for("Cat 1", :bath)
  day.change_visit(start + 8, it => it.change(1, pet => pet.choose(:flea_bath, true)))
  expect same_stage(work_in(day), 1, :bath)?.span.from == 8
}

test "entering the price that a step already has isn't a change" {
  var day = agreed_example()
  day.change_setup(start + 1, it => it.prices.changed[:nails] = 12)
  expect day.change_setup(
    start + 1,
    it => it.prices.changed[:nails] = 13,
  ) fails Refusal.changes_setup
}
