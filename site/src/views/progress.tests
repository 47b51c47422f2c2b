import test_tabs { open_tab, wait }
import ../helpers {
  agree_with_level, agreed_until, backs, bars, come_back_at, dialogs, open_at_nine, pick, shown,
  tap, totals,
}

with test_tabs

test "the page follows the plan from the minute after the start" {
  set_time_limit(120s)
  tab = agree_with_level(150)
  wait(59s)
  expect shown(tab, ".progress p") == []
  wait(1s)
  expect shown(tab, ".progress p")
    == ["Biscuit: walk out to the van until 9:03 AM", "Next, Biscuit: clean ears at 9:03 AM"]

  for minute in [50, 54] {
    come_back_at(tab, 9, minute)
    expect shown(tab, ".progress p") == [
      "Mochi: clip nails until 9:54 AM",
      "Next, Mochi: remove a few mats at 9:54 AM",
      "Biscuit is drying until 10:23 AM",
    ]
  }

  come_back_at(tab, 9, 55)
  expect shown(open_tab("/"), ".current") == ["Mochi: remove a few mats until 10:04 AM"]
}

test "she's told when her hands are free, and when she's done" {
  tab = agreed_until(10, 30)
  pick(tab, "Pickle")
  tab.click("Leave for another day")
  come_back_at(tab, 10, 50)
  expect shown(tab, ".progress p") == [
    "Hands free until 10:53 AM",
    "Next, Mochi: clip and style at 10:53 AM",
    "Mochi is drying until 10:53 AM",
  ]
  expect tab.is_disabled("+5 min") and tab.is_disabled("−5 min")
  come_back_at(tab, 11, 24)
  expect tab.is_enabled("+5 min")
  expect shown(tab, ".progress p") == ["Mochi: walk back inside until 11:24 AM"]
  come_back_at(tab, 11, 25)
  expect shown(tab, ".progress p") == ["All the work is done."] and tab.is_disabled("+5 min")
}

// Biscuit's first five steps end by 9:44, and Mochi's walk at 9:47.
test "the run sheet marks a step from the minute after its end, and only under way" {
  is_agreed = each(true, false)
  tab = if is_agreed { agree_with_level(150) } else { open_at_nine() }
  for (minute, over) in [(47, 5), (48, 6)] {
    come_back_at(tab, 9, minute)
    expect shown(tab, ".run-sheet .over").size == if is_agreed { over } else { 0 }
  }

  expect shown(tab, ".run-sheet tr:has(.over) .step-name").last()
    == if is_agreed { some("Walk out to the van") } else { none }
}

test "running late lengthens the step in hand, and a running dryer keeps its time" {
  set_time_limit(120s)
  tab = agreed_until(10, 15)
  second = open_tab("/")
  for each_tab in [tab, second] { each_tab.click("+5 min") }

  second.close()
  tab.reload()
  expect shown(tab, ".run-sheet tr:has(.extra) > *")
    == ["10:11 AM", "Mochi", "Shampoo and rinse", "24 (10 extra)", "26", "$32"]
  expect shown(tab, ".current") == ["Mochi: shampoo and rinse until 10:35 AM"]
  expect bars(tab).has("Biscuit: dryer, 9:44 AM to 10:23 AM")
  expect backs(tab) == ["10:54 AM", "11:48 AM", "11:50 AM"] and totals(tab)[0] == "$301"

  come_back_at(tab, 11, 50)
  tab.click("Show quote")
  expect dialogs(tab) == ["Your quote"]
  come_back_at(tab, 11, 51)
  tap(tab, ["Close", "Show quote"])
  expect dialogs(tab) == ["Start from now?"]
  tap(tab, ["Start from now", "Close"])
  expect shown(tab, ".extra") == [] and totals(tab) == ["$301", "2:35 PM", "95 L"]
}

// Her prep is 27 minutes with a few mats, and 42 with heavy ones.
test "a step's extra minutes come and go with it" {
  tab = agreed_until(10, 0)
  pick(tab, "Mochi")
  for (button, end) in [("+5 min", "10:16"), ("Heavy", "10:26"), ("A few", "10:16")] {
    tab.click(button)
    expect bars(tab).has("Mochi: prep, 9:44 AM to {end} AM")
  }
}
