import test_tabs { open_tab }
import ../helpers { open_at_nine, shown, tap, totals }

with test_tabs

test "each pet's tab has its price, and a new pet starts with a bath" {
  tab = open_at_nine()
  tab.click("Add a cat")
  expect shown(tab, "[aria-selected=true] .tab-name") == ["Cat 4"]
  tab.reload()
  expect shown(tab, ".tab-name") == ["Biscuit", "Mochi", "Pickle", "Cat 4"]
  expect shown(tab, ".tab-price") == ["$115", "$124", "$47", "$42"]
}

test "a removed pet leaves the totals, and Undo brings it back" {
  tab = open_at_nine()
  tab.click("Remove Biscuit")

  // That leaves 97 minutes of work, and Pickle's prep and bath fill all but 5 of Mochi's drying.
  expect totals(tab) == ["$186", "10:42 AM", "38 L"]
  tab.click("Undo")
  expect shown(tab, ".tab-name") == ["Biscuit", "Mochi", "Pickle"]
  expect totals(tab) == ["$301", "11:40 AM", "95 L"]
}

test "a full visit takes no more pets, even by Undo" {
  tab = open_at_nine()
  tab.click("Remove Biscuit")
  for _ in 0..4 { tab.click("Add a dog") }

  expect tab.is_disabled("Add a dog") and tab.is_disabled("Add a cat")
  tab.click("Undo")
  expect tab.is_visible("There's no room left for Biscuit.")
  expect shown(tab, ".tab-name").size == 6
}

test "with no pets there's nothing to pay" {
  tab = open_at_nine()
  tap(tab, ["Remove Biscuit", "Remove Mochi", "Remove Pickle"])
  expect tab.is_visible("Who's at this house? Add a dog or a cat to start a quote.")
  expect totals(tab) == ["$0", "–", "0 L"]
}

test "two browser tabs work on the same visit" {
  (first, second) = (open_at_nine(), open_tab("/"))
  first.click("Remove Biscuit")
  second.click("Add a cat")
  first.click("Undo")
  expect shown(first, ".tab-name") == ["Biscuit", "Mochi", "Pickle", "Cat 4"]
  expect shown(second, ".tab-name") == shown(first, ".tab-name")
}
