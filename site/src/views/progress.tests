import test_tabs { open_tab, wait }
import ../helpers { agree_at_nine, come_back_at, open_at_nine, pick, shown }

with test_tabs

test "the page follows the plan from the minute after the start" {
  set_time_limit(120s)
  tab = agree_at_nine()
  wait(59s)
  expect shown(tab, ".progress p") == []
  wait(1s)
  expect shown(tab, ".progress p")
    == ["Biscuit: walk out to the van until 9:03 AM", "Next, Biscuit: clean ears at 9:03 AM"]

  for minute in [50, 54] {
    come_back_at(tab, 9, minute)
    expect shown(tab, ".progress p") == [
      "Mochi: clip nails until 9:54 AM",
      "Next, Mochi: remove a few mats at 9:54 AM",
      "Biscuit is drying until 10:23 AM",
    ]
  }

  come_back_at(tab, 9, 55)
  expect shown(open_tab("/"), ".current") == ["Mochi: remove a few mats until 10:04 AM"]
}

test "she's told when her hands are free, and when she's done" {
  tab = agree_at_nine()
  come_back_at(tab, 10, 30)
  pick(tab, "Pickle")
  tab.click("Leave for another day")
  come_back_at(tab, 10, 50)
  expect shown(tab, ".progress p") == [
    "Hands free until 10:53 AM",
    "Next, Mochi: clip and style at 10:53 AM",
    "Mochi is drying until 10:53 AM",
  ]
  come_back_at(tab, 11, 24)
  expect shown(tab, ".progress p") == ["Mochi: walk back inside until 11:24 AM"]
  come_back_at(tab, 11, 25)
  expect shown(tab, ".progress p") == ["All the work is done."]
}

// Biscuit's first five steps end by 9:44, and Mochi's walk at 9:47.
test "the run sheet marks a step from the minute after its end, and only under way" {
  is_agreed = each(true, false)
  tab = if is_agreed { agree_at_nine() } else { open_at_nine() }
  for (minute, over) in [(47, 5), (48, 6)] {
    come_back_at(tab, 9, minute)
    expect shown(tab, ".run-sheet .over").size == if is_agreed { over } else { 0 }
  }

  expect shown(tab, ".run-sheet tr:has(.over) .step-name").last()
    == if is_agreed { some("Walk out to the van") } else { none }
}
