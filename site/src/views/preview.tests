import test_tabs { BrowserTab, css, wait }
import ../helpers { enter, open_at_nine, shown, tap }

with test_tabs

test "the picture opens with one pet drying while another is bathed" {
  tab = open_at_nine()
  expect shown(tab, ".caption")
    == ["10:11 AM", "Biscuit: dry in the dryer · Mochi: shampoo and rinse"]
  expect shown(tab, ".tank-level") == ["93 L"]
}

test "the tank drains during a bath, and is seen to run out" {
  tab = open_at_nine()
  tab.type("Time in the picture", "26")
  expect shown(tab, ".tank-level") == ["130 L"]
  enter(tab, "Liters left", "19")
  expect shown(tab, ".tank-level") == ["Out of water"]
}

test "the visit plays from the start, pauses, and stops at the end" {
  tab = open_at_nine()
  tab.click("Play")
  wait(1050ms)
  tab.click("Pause")
  wait(2s)
  expect shown(tab, ".caption") == ["9:10 AM", "Biscuit: brush out"]
  tab.click("Play")
  wait(20s)
  expect shown(tab, ".caption") == ["11:40 AM", "Everyone's back inside."]

  // A shorter visit mustn't leave the picture past its end.
  tab.click("Remove Biscuit")
  expect shown(tab, ".caption") == ["10:42 AM", "Everyone's back inside."]
  tab.click("Play")
  expect shown(tab, ".caption") == ["9:00 AM", "Mochi: walk out to the van"]
}

table furniture_at(x: Int) -> Str {
  20..=160  => "house"
  255..=335 => "table"
  390..=490 => "tub"
  500..=585 => "dryer"
  595..=660 => "crate"
  else      => "nowhere"
}

fn drawn_places(tab: BrowserTab, minute: Int) -> Text {
  tab.type("Time in the picture", "{minute}")
  scene = tab.bounding_box(css(".scene"))
  middles = tab.bounding_boxes(css(".scene .pet")).map(box => box.x + box.width / 2.0 - scene.x)
  middles.map(x => furniture_at((x * 760.0 / scene.width).to_int_clamped(0, 760))).join(" ")
}

test "each pet is drawn where the plan has it" {
  tab = open_at_nine()
  tab.set_reduced_motion(true)
  expect drawn_places(tab, 0) == "table house house"
  expect drawn_places(tab, 75) == "dryer tub house"
  expect drawn_places(tab, 84) == "dryer tub house"
  expect drawn_places(tab, 130) == "house table dryer"
  expect drawn_places(tab, 160) == "house house house"
}

// The places are Biscuit's, Mochi's and Pickle's. She bathes Mochi until 10:25, has Pickle on the
// table and then in the tub until 11:07, and clips Mochi until 11:38.
test "a dry pet stays in the dryer, switched off, until she lets go of the pet that she has" {
  set_time_limit(120s)
  tab = open_at_nine()
  tab.set_reduced_motion(true)
  for (minute, time, places, is_running) in [
    (82, "10:22 AM", "dryer tub house", true),
    (83, "10:23 AM", "dryer tub house", false),
    (84, "10:24 AM", "dryer tub house", false),
    (85, "10:25 AM", "table dryer house", true),
    (113, "10:53 AM", "house dryer table", false),
    (119, "10:59 AM", "house dryer tub", false),
    (126, "11:06 AM", "house dryer tub", false),
    (127, "11:07 AM", "house table dryer", true),
    (143, "11:23 AM", "house table dryer", false),
    (157, "11:37 AM", "house table dryer", false),
  ] {
    expect drawn_places(tab, minute) == places and shown(tab, "strong.caption") == [time]
    expect (tab.count(css(".heat")) > 0) == is_running
  }

  expect shown(tab, ".pet-lane .lane-end") == ["10:44 AM", "11:38 AM", "11:40 AM"]
}

test "the groomer and the chart's needle follow the slider" {
  tab = open_at_nine()
  tab.type("Time in the picture", "40")
  expect (tab.count(css(".at-tub")), tab.count(css(".at-table"))) == (1, 0)
  expect tab.attribute(css(".needle"), "style") == "left: 25%;"
  tab.type("Time in the picture", "50")
  expect (tab.count(css(".at-tub")), tab.count(css(".at-table"))) == (0, 1)
}

// The places are Mochi's, Biscuit's and Pickle's. Mochi is dry at 69, during Pickle's prep, which
// ends at 72. Biscuit is dry at 139, just as she turns to Pickle's bath.
test "a dry pet goes to a crate as soon as her hands are free" {
  tab = open_at_nine()
  tab.set_reduced_motion(true)
  tap(tab, ["3 pets", "Enough power to bathe one pet while another dries"])
  expect drawn_places(tab, 71) == "dryer crate table"
  expect drawn_places(tab, 72) == "crate tub crate"
  expect drawn_places(tab, 138) == "house dryer crate"
  expect drawn_places(tab, 139) == "house crate tub"
}

// Mochi is dry at 69, as Pickle's prep runs straight on into the bath.
test "a dryer that's switched off can hold a pet during a bath, even without the power for both" {
  tab = open_at_nine()
  tab.set_reduced_motion(true)
  tap(tab, ["Remove Biscuit", "Enough power to bathe one pet while another dries"])
  expect drawn_places(tab, 69) == "dryer tub" and tab.count(css(".heat")) == 0
}
