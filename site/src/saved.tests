import test_tabs
import ./helpers { enter, open_at_nine, totals }

with test_tabs

// A test can't kill its browser, so this takes away what a kill can, which is all that's in :local.
test "the pets, prices, van, water and start outlast a browser that's killed" {
  tab = open_at_nine()
  for button in ["Remove Biscuit", "1 pet", "Settings"] { tab.click(button) }

  enter(tab, "Call-out in dollars", "40")
  tab.click("Done")
  enter(tab, "Liters left", "30")
  enter(tab, "Start", "14:00")
  for key in tab.stored_keys(:local) { tab.store(:local, key, none, is_heard: false) }

  tab.reload()
  expect totals(tab) == ["$211", "4:21 PM", "38 L"] and tab.value("Liters left") == "30"
}
