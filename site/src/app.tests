import test_tabs
import ./helpers { open_at_nine, shown, totals }

with test_tabs

// The three dogs need 160 minutes of hands-on work, and all of their drying fits around it.
test "the example visit is totaled in money, time and water" {
  tab = open_at_nine()
  expect totals(tab) == ["$301", "11:40 AM", "95 L"]
  expect shown(tab, ".totals .detail")
    == ["3 pets, $15 call-out", "2 h 40 min from 9:00 AM", "of 150 L in the tank"]
}
