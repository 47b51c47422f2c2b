import test_tabs { css }
import ../helpers {
  agree_with_level, come_back_at, enter, go_ahead, open_at_nine, shown, tap, totals,
}

with test_tabs

test "the lanes say when each pet is back, and who has the groomer and the dryer" {
  tab = open_at_nine()
  tab.click("Remove Biscuit")
  expect shown(tab, ".pet-lane .lane-name") == ["Mochi", "Pickle"]
  expect shown(tab, ".pet-lane .lane-end") == ["10:40 AM", "10:42 AM"]
  expect shown(tab, ".shared-lanes .lane-end") == ["5 min idle", "58 min idle"]
  expect tab.count(css(".groomer-lane .bar")) == 6 and tab.count(css(".dryer-lane .bar")) == 2
  expect shown(tab, ".time-saved") == ["Overlapping saves 39 min"]
}

// Returns the minutes that each match covers, going by where it's drawn in a 102-minute visit.
fn drawn_minutes(tab: test_tabs.BrowserTab, selector: Str) -> List<(Int, Int)> {
  track = tab.bounding_box(css(".dryer-lane .track"))
  tab.bounding_boxes(css(selector))
    .map(box => (minute_at(box.x, track), minute_at(box.x + box.width, track)))
}

fn minute_at(x: F64, track: test_tabs.BoundingBox) -> Int {
  ((x - track.x) / track.width * 102.0).round().to_int() else panic("the track has no width")
}

test "the bars and the ticks are drawn at their minutes" {
  tab = open_at_nine()
  tab.set_reduced_motion(true)
  tab.click("Remove Biscuit")
  enter(tab, "Start", "09:10")
  expect drawn_minutes(tab, ".groomer-lane .bar")
    == [(0, 27), (27, 41), (46, 61), (61, 69), (69, 100), (100, 102)]
  expect drawn_minutes(tab, ".dryer-lane .bar") == [(41, 69), (69, 85)]
  expect drawn_minutes(tab, ".stay") == [(0, 100), (46, 102)]
  expect shown(tab, ".tick") == ["9:30 AM", "10:00 AM", "10:30 AM"]
  expect drawn_minutes(tab, ".tick").map(tick => tick.0) == [20, 50, 80]
}

test "the present minute is marked only while a visit is under way, up to its end" {
  is_agreed = each(true, false)
  tab = if is_agreed { agree_with_level(150) } else { open_at_nine() }
  expect shown(tab, ".present") == []
  for (hour, minute, label) in [(9, 1, "Now 9:01 AM"), (11, 40, "Now 11:40 AM")] {
    come_back_at(tab, hour, minute)
    expect shown(tab, ".present").first() == if is_agreed { some(Text(label)) } else { none }
  }

  come_back_at(tab, 11, 41)
  expect shown(tab, ".present") == []
}

test "the mark is drawn at its minute, apart from Play's line, and its label stays on the chart" {
  set_time_limit(120s)
  tab = open_at_nine()
  tab.resize(each(340, 1280), 800)
  enter(tab, "Liters left", "150")
  tap(tab, ["Remove Biscuit", "Show quote", go_ahead])
  tab.type("Time in the picture", "20")
  for minute in [1, 60, 102] {
    come_back_at(tab, 9, minute)
    (track, label) =
      (tab.bounding_box(css(".dryer-lane .track")), tab.bounding_box(css(".present-label")))
    middles = tab.bounding_boxes(css(".needle, .present-line")).map(it => it.x + it.width / 2.0)
    expect middles.map(x => minute_at(x, track)) == [20, minute]
    expect track.x.floor() <= label.x and label.x + label.width <= (track.x + track.width).ceil()
  }
}

test "a van with room for one overlaps nothing" {
  tab = open_at_nine()
  tab.click("1 pet")
  expect shown(tab, ".pet-lane .lane-end") == ["10:42 AM", "12:22 PM", "1:03 PM"]
  expect shown(tab, ".time-saved").is_empty()
}

// Only Pickle's 15 minutes of prep can go in Mochi's 28 of drying, so 97 minutes of work take 110.
test "without the power, no bath overlaps the dryer" {
  tab = open_at_nine()
  tap(tab, ["Remove Biscuit", "Enough power to bathe one pet while another dries"])
  expect totals(tab)[1] == "10:50 AM"
}
