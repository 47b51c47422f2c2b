import test_tabs { css }
import ../helpers { enter, open_at_nine, pick, shown, totals }

with test_tabs

test "the warning comes at one liter short, and filling the tank clears it" {
  tab = open_at_nine()
  expect shown(tab, ".shares") == ["Biscuit: 57 L · Mochi: 26 L · Pickle: 12 L"]
  enter(tab, "Liters left", "95")
  expect shown(tab, ".balance") == ["0 L to spare"] and shown(tab, ".shortfall p").is_empty()

  enter(tab, "Liters left", "94")
  expect shown(tab, ".balance") == ["1 L short"]
  expect shown(tab, ".shortfall p") == ["1 L short of water, so this can't be quoted yet."]

  tab.click("I've filled the tank")
  expect shown(tab, ".balance") == ["105 L to spare"] and shown(tab, ".shortfall p").is_empty()
}

test "a pet that's skipped to save water keeps its choices" {
  tab = open_at_nine()
  enter(tab, "Liters left", "40")
  tab.click("Skip Biscuit (−57 L)")
  expect totals(tab) == ["$186", "10:42 AM", "38 L"] and shown(tab, ".balance") == ["2 L to spare"]
  tab.click("Leave for another day")
  expect shown(tab, ".balance") == ["55 L short"]
}

test "filling up isn't offered when a full tank wouldn't do" {
  tab = open_at_nine()
  for name in ["Biscuit", "Mochi", "Pickle"] {
    pick(tab, name)
    for tile in ["Giant", "Double", "Flea bath"] { tab.click(tile) }
  }

  expect shown(tab, ".shortfall p")
    == ["89 L short of water, so this can't be quoted yet. Even a full tank holds only 200 L."]
  expect not tab.is_visible("I've filled the tank")
}

test "filling up is offered when a full tank would just do" {
  tab = open_at_nine()
  enter(tab, "Liters left", "10")
  tab.click("Settings")
  enter(tab, "Tank size in liters", "95")
  tab.click("Done")
  tab.click("I've filled the tank")
  expect shown(tab, ".balance") == ["0 L to spare"]
}

test "a mistyped level is turned down, and never taken for a full tank" {
  tab = open_at_nine()
  enter(tab, "Liters left", each("500", "-5", "-0.5", "1e30", ""))
  expect shown(tab, ".balance") == ["55 L to spare"]
}

test "a level with half a liter in it still stops the quote" {
  tab = open_at_nine()
  enter(tab, "Liters left", "40.5")
  expect tab.is_disabled("Show quote") and shown(tab, ".balance") == ["55 L short"]
}

// The levels are in hundredths of a liter, and run from an empty tank to a full one.
test "whatever level she enters, the visit is quoted just if that's enough" {
  set_time_limit(120s)
  tab = open_at_nine()
  for level in List.filled_by(30, i => i * 677) + [9499, 9500, 1, 20_000] {
    enter(tab, "Liters left", "{level / 100}.{(level % 100).zero_pad(2)}")
    expect tab.is_enabled("Show quote") == (level >= 9500)
    expect tab.is_visible(css(".shortfall")) == (level < 9500)
  }
}

test "the gauge is drawn to the tank's scale" {
  tab = open_at_nine()
  liter = tab.bounding_box(css(".gauge")).width / 200.0
  drawn = tab.bounding_boxes(css(".gauge div")).map(box => (box.width / liter).to_fixed(0))
  expect drawn == ["150", "57", "26", "12"]
}
