import test_tabs { css, open_tab }
import ./helpers {
  agree_with_level, agreed_until, come_back_at, enter, go_ahead, open_at_nine, pick, shown, tap,
  tickets, totals,
}

with test_tabs

// The three dogs need 160 minutes of hands-on work, and all of their drying fits around it.
test "the example visit is totaled in money, time and water" {
  tab = open_at_nine()
  expect totals(tab) == ["$301", "11:40 AM", "95 L"]
  expect shown(tab, ".totals .detail")
    == ["3 pets, $15 call-out", "2 h 40 min from 9:00 AM", "of 150 L in the tank"]
}

test "the example is called one until it's cleared" {
  tab = open_at_nine()
  hint = "This is an example. Next house clears it."
  tab.click("Teeth")
  expect tab.is_visible(hint)
  tap(tab, ["Next house", "Just clear the pets", "Add a dog"])
  expect not tab.is_visible(hint)
}

test "the page and the quote fit a small phone, with a long name, a date and the water warning" {
  set_time_limit(120s)
  tab = open_at_nine()
  tab.resize(340, 700)
  tab.type("Name", "W".repeat(24))
  enter(tab, "Start", "02:00")
  tap(tab, ["Add a dog", "Giant", "Double", "De-shed"])
  expect not tab.overflows_horizontally(css("html"))
  tap(tab, ["I've filled the tank", "Show quote"])
  expect not tab.overflows_horizontally(css(".quote"))
}

// The new dogs add 20, 28 and 32 minutes of work, and the groomer is still never idle.
test "the largest visit is planned in the roomiest van" {
  set_time_limit(120s)
  tab = open_at_nine()
  for size in ["Small", "Large", "Giant"] {
    tab.click("Add a dog")
    tab.click(size)
  }

  expect totals(tab)[0] == "$454"
  tab.click("3 pets")
  tab.type("Name", "Moose")
  expect totals(tab) == ["$454", "1:00 PM", "170 L"]
  tab.click("Show quote")
  enter(tab, "Liters in the tank", "170")
  expect tab.count(css(".ticket")) == 6
}

test "tapping and typing at random never breaks the page" {
  set_time_limit(5m)
  open_at_nine().run_random_steps(200)
}

test "a visit that's under way fits a small phone, where a refused tile goes back as it was" {
  set_time_limit(120s)
  tab = agree_with_level(150)
  tab.resize(340, 700)
  pick(tab, "Mochi")
  tab.type("Name", "W".repeat(24))
  come_back_at(tab, 10, 12)
  tap(tab, ["+5 min", "−5 min", "+5 min", "Add a cat"])
  expect not tab.overflows_horizontally(css("html"))
  tab.click("Show quote")
  expect not tab.overflows_horizontally(css(".quote"))
  tab.press("escape")
  pick(tab, "W".repeat(24))
  tab.click("Heavy")
  expect tab.is_checked("A few") and not tab.is_checked("Heavy")
}

test "tapping and typing at random never breaks a visit that's under way" {
  set_time_limit(5m)
  tab = agreed_until(10, 15)
  tab.run_random_steps(60)
}

// The three new dogs have 20, 28 and 32 minutes of work, and she's never idle.
test "the largest visit is planned again from its first minute, in the roomiest van" {
  set_time_limit(120s)
  tab = agree_with_level(150)
  tap(tab, ["3 pets", "Fill to 200 L"])
  come_back_at(tab, 9, 1)
  for size in ["Small", "Large", "Giant"] { tap(tab, ["Add a dog", size]) }

  tap(tab, ["+5 min", "Show quote"])
  expect totals(tab) == ["$454", "1:05 PM", "170 L"] and tickets(tab).size == 6

  // Biscuit's walk now ends at 9:08, so it has seven minutes to spare.
  tap(tab, ["Close", "−5 min", "−5 min"])
  expect totals(tab) == ["$454", "12:58 PM", "170 L"]
}

test "README's example runs as shown, at any time of day" {
  set_time_limit(120s)
  (hour, minute, times) = each<(Int, Int, List<Text>)>(
    (9, 0, ["10:49 AM", "11:43 AM", "11:45 AM"]),
    (15, 1, ["4:54 PM", "5:48 PM", "5:50 PM"]),
    (22, 0, ["11:49 PM", "12:43 AM +1 day", "12:45 AM +1 day"]),
    (23, 57, ["1:49 AM", "2:43 AM", "2:45 AM"]),
  )
  tab = open_tab("/")
  come_back_at(tab, hour, minute)
  expect totals(tab)[0] == "$301" and totals(tab)[2] == "95 L"
  expect shown(tab, ".totals .detail")[1].starts_with("2 h 40 min from")
  tab.click("Teeth")
  expect totals(tab)[0] == "$311"
    and shown(tab, ".totals .detail")[1].starts_with("2 h 45 min from")
  tab.click("Show quote")
  tab.type("Liters in the tank", "120")
  tab.click("Confirm")
  expect shown(tab, ".ticket h3") == ["Biscuit", "Mochi", "Pickle"]
  expect shown(tab, ".ticket .price") == ["$125", "$124", "$47"]
    and shown(tab, ".back strong") == times
  expect shown(tab, ".sum .item") == ["Call-out $15", "Total $311"]
  tap(tab, [go_ahead, "Next house", "Visit done"])
  expect shown(tab, ".tab-name") == [] and tab.value("Liters left") == "25"
}
