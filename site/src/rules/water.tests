import ./helpers { agreed_example, start }

test "a clock that's put back doesn't take a bath off twice, or reopen it" {
  var day = agreed_example()
  expect day.give_level(90, start + 50) and day.give_level(80, start - 10)
  expect day.tank_at(start + 50).remaining == 80
  expect day.change_visit(
    start + 20,
    it => it.change(1, pet => pet.choose(:flea_bath, true)),
  ) fails Refusal.is_over("Biscuit", :bath)
}
