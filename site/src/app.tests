import test_tabs { css }
import ./helpers { enter, open_at_nine, shown, tap, totals }

with test_tabs

// The three dogs need 160 minutes of hands-on work, and all of their drying fits around it.
test "the example visit is totaled in money, time and water" {
  tab = open_at_nine()
  expect totals(tab) == ["$301", "11:40 AM", "95 L"]
  expect shown(tab, ".totals .detail")
    == ["3 pets, $15 call-out", "2 h 40 min from 9:00 AM", "of 150 L in the tank"]
}

test "the example is called one until it's cleared" {
  tab = open_at_nine()
  hint = "This is an example. Next house clears it."
  tab.click("Teeth")
  expect tab.is_visible(hint)
  tap(tab, ["Next house", "Just clear the pets", "Add a dog"])
  expect not tab.is_visible(hint)
}

test "the page and the quote fit a small phone, with a long name, a date and the water warning" {
  set_time_limit(120s)
  tab = open_at_nine()
  tab.resize(340, 700)
  tab.type("Name", "W".repeat(24))
  enter(tab, "Start", "02:00")
  tap(tab, ["Add a dog", "Giant", "Double", "De-shed"])
  expect not tab.overflows_horizontally(css("html"))
  tap(tab, ["I've filled the tank", "Show quote"])
  expect not tab.overflows_horizontally(css(".quote"))
}

// The new dogs add 20, 28 and 32 minutes of work, and the groomer is still never idle.
test "the largest visit is planned in the roomiest van" {
  set_time_limit(120s)
  tab = open_at_nine()
  for size in ["Small", "Large", "Giant"] {
    tab.click("Add a dog")
    tab.click(size)
  }

  expect totals(tab)[0] == "$454"
  tab.click("3 pets")
  tab.type("Name", "Moose")
  expect totals(tab) == ["$454", "1:00 PM", "170 L"]
  tab.click("Show quote")
  enter(tab, "Liters in the tank", "170")
  expect tab.count(css(".ticket")) == 6
}

test "saved data that breaks a rule isn't used" {
  tab = open_at_nine()
  tab.store(:local, "curbside", `{"tank": {"capacity": 100, "remaining": 100}}`)
  expect tab.value("Liters left") == "100"
  tab.store(:local, "curbside", `{"tank": {"capacity": 100, "remaining": 101}}`)
  tab.reload()
  expect tab.value("Liters left") == "150"
}

test "a new pet isn't mixed up with one in a save that has lost count of its ids" {
  tab = open_at_nine()
  tab.store(:local, "curbside", `{"visit": {"pets": [{"id": 1, "services": ["teeth"]}]}}`)
  tab.reload()
  tab.click("Add a cat")
  expect shown(tab, ".tab-price") == ["$10", "$42"]
  tab.click("Paw balm")
  expect shown(tab, ".tab-price") == ["$10", "$47"]
}

test "tapping and typing at random never breaks the page" {
  set_time_limit(5m)
  open_at_nine().run_random_steps(200)
}
