import test_tabs { open_tab, wait }
import ../helpers { agree_with_level, agreed_until, come_back_at, pick, shown }

with test_tabs

test "the page follows the plan from the minute after the start" {
  set_time_limit(120s)
  tab = agree_with_level(150)
  wait(59s)
  expect shown(tab, ".progress p") == []
  wait(1s)
  expect shown(tab, ".progress p")
    == ["Biscuit: walk out to the van until 9:03 AM", "Next, Biscuit: clean ears at 9:03 AM"]

  for minute in [50, 54] {
    come_back_at(tab, 9, minute)
    expect shown(tab, ".progress p") == [
      "Mochi: clip nails until 9:54 AM",
      "Next, Mochi: remove a few mats at 9:54 AM",
      "Biscuit is drying until 10:23 AM",
    ]
  }

  come_back_at(tab, 9, 55)
  expect shown(open_tab("/"), ".current") == ["Mochi: remove a few mats until 10:04 AM"]
}

test "she's told when her hands are free, and when she's done" {
  tab = agreed_until(10, 30)
  pick(tab, "Pickle")
  tab.click("Leave for another day")
  come_back_at(tab, 10, 50)
  expect shown(tab, ".progress p") == [
    "Hands free until 10:53 AM",
    "Next, Mochi: clip and style at 10:53 AM",
    "Mochi is drying until 10:53 AM",
  ]
  expect tab.is_disabled("+5 min") and tab.is_disabled("−5 min")
  come_back_at(tab, 11, 24)
  expect tab.is_enabled("+5 min")
  expect shown(tab, ".progress p") == ["Mochi: walk back inside until 11:24 AM"]
  come_back_at(tab, 11, 25)
  expect shown(tab, ".progress p") == ["All the work is done."] and tab.is_disabled("+5 min")
}
