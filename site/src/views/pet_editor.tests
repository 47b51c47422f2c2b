import test_tabs
import ../helpers { open_at_nine, pick, shown, tap, totals }

with test_tabs

test "each tile says what it would add, leaving out the steps that are already chosen" {
  tab = open_at_nine()
  pick(tab, "Pickle")
  expect shown(tab, ".difference").join(" ")
    == "✓ +$26 +$16 +$14 +$10 ✓ +$10 Included +$5 ✓ +$12 +$30"

  tap(tab, ["Full haircut", "Heavy"])
  expect shown(tab, ".difference").join(" ")
    == "✓ ✓ +$16 +$14 Included ✓ +$10 Included +$5 −$30 −$18 ✓"
  expect shown(tab, ".tab-price") == ["$115", "$124", "$103"]
  expect totals(tab)[2] == "95 L"
}

test "dropping one service keeps the steps that another needs" {
  tab = open_at_nine()
  tab.click("Bath and brush")
  expect shown(tab, ".tab-price")[0] == "$110" and totals(tab)[2] == "95 L"
  tab.click("De-shed")
  expect shown(tab, ".tab-price")[0] == "Not today" and totals(tab)[2] == "38 L"
}

test "size and coat change the price and the water of just that pet" {
  tab = open_at_nine()
  pick(tab, "Pickle")
  tap(tab, ["Giant", "Double"])
  expect shown(tab, ".tab-price") == ["$115", "$124", "$119"]
  expect totals(tab)[2] == "137 L"
  pick(tab, "Mochi")
  expect tab.is_checked("Medium") and tab.is_checked("Curly") and tab.is_checked("Cream")
}

test "drying by hand costs more, and keeps the groomer busy" {
  tab = open_at_nine()
  pick(tab, "Pickle")
  tab.click("Won't go in the dryer, so dry by hand")
  expect totals(tab) == ["$308", "11:54 AM", "95 L"]
}

test "a pet whose name is rubbed out still has something to go by" {
  tab = open_at_nine()
  tab.type("Name", "Sir Woof ")
  expect shown(tab, ".tab-name")[0] == "Sir Woof"
  tab.type("Name", " ")
  expect shown(tab, ".tab-name")[0] == "Dog 1"
}

test "a pet's color is kept, and changes no figure" {
  tab = open_at_nine()
  tab.click("Black")
  tab.reload()
  expect tab.is_checked("Black") and totals(tab) == ["$301", "11:40 AM", "95 L"]
}
