// The page's fields, typed a key at a time in Chromium. It reports a time at each key, and may
// report nothing for an entry that's the same as before.
import test_tabs { BrowserTab, open_tab, role }
import ./helpers {
  agree_on_a_full_tank, come_back_at, dialogs, enter, in_chromium, open_in_chromium, press_keys,
  shown, tap, water_question,
}

with test_tabs

// This leaves the cursor in the field.
fn type_over(tab: BrowserTab, field: Str, text: Str) {
  tab.press_in(field, "ctrl+a")
  if text.is_empty() { tab.press("backspace") }
  for key in text.chars {
    tab.press(if key == ' ' { "space" } else { "{key}" })
  }
}

fn enter_level(tab: BrowserTab, text: Str) {
  type_over(tab, "Liters left", text)
  tab.press("enter")
}

test "a level that's refused twice isn't given, even after a reload" {
  set_time_limit(120s)
  tab = open_in_chromium()
  tab.click("Teeth")
  if each<Text?>("40,5", "40 liters", none) is some(text) {
    for _ in 0..2 { enter_level(tab, text) }
  } else {
    enter_level(tab, "")
    press_keys(tab, "8 backspace")
  }

  for _ in 0..2 {
    tab.click("Show quote")
    expect dialogs(tab) == [water_question]
    tab.reload()
  }
}

test "the figure that's shown gives a level, even after an entry that's refused" {
  set_time_limit(120s)
  tab = open_in_chromium()
  tab.click("Teeth")
  for text in ["40,5", "150"] { enter_level(tab, text) }

  tab.click("Show quote")
  expect dialogs(tab) == ["Your quote"] and shown(tab, ".total") == ["Total $311"]
}

const refused_levels: List<Text> = ["", "40,5", "40 liters", "-", "-1", "201"]

// She ends an entry with Enter, or by leaving the field.
test "no two refused entries give a level, however they end, and then a good one does" {
  set_time_limit(5m)
  ending = each("enter", "tab")
  tab = open_in_chromium()
  tab.click("Teeth")
  for first in refused_levels {
    for second in refused_levels {
      enter_level(tab, first)
      type_over(tab, "Liters left", second)
      tab.press(ending)
    }

    tab.click("Show quote")
    expect dialogs(tab) == [water_question] and tab.value("Liters in the tank") == "150"
    tab.press("escape")
  }

  enter_level(tab, "201")
  type_over(tab, "Liters left", "150")
  tab.press(ending)
  tab.click("Show quote")
  expect dialogs(tab) == ["Your quote"]
}

test "nor does the question about the water take a refused answer, however often" {
  set_time_limit(120s)
  tab = open_in_chromium()
  tap(tab, ["Teeth", "Show quote"])
  for text in refused_levels {
    for _ in 0..2 {
      type_over(tab, "Liters in the tank", text)
      tab.press("enter")
      expect dialogs(tab) == [water_question]
    }
  }
}

test "after she enters the level that's shown, the field follows the tank and takes it again" {
  set_time_limit(120s)
  tab = in_chromium(agree_on_a_full_tank())
  come_back_at(tab, 9, 30)
  enter_level(tab, "200")
  come_back_at(tab, 9, 50)
  expect tab.value("Liters left") == "143" and tab.is_focused("Liters left")
  enter_level(tab, "200")
  tab.press("tab")
  expect tab.value("Liters left") == "200"
  come_back_at(tab, 10, 26)
  expect tab.value("Liters left") == "174"
}

// These are the minute at which each of the example's baths is over, and its liters.
const baths = [(45, 57), (86, 26), (128, 12)]

// She enters the figure that's shown, or else the same one each time, which the first time may be
// the one that's shown.
test "every level that she enters counts, and each bath comes off it, whenever the bath ends" {
  set_time_limit(5m)
  (usual, ending) = (each<Int?>(none, 200, 120), each("enter", "tab"))
  ends_as_she_types = each(true, false)
  tab = in_chromium(agree_on_a_full_tank())
  var level = 200
  for (over_at, liters) in baths {
    come_back_at(tab, 9, over_at - 1)
    level = usual else level
    type_over(tab, "Liters left", "{level}")
    if not ends_as_she_types { tab.press(ending) }
    come_back_at(tab, 9, over_at)
    if ends_as_she_types { tab.press(ending) } else { level -= liters }
    expect tab.value("Liters left") == "{level}"
    expect shown(tab, ".totals .detail")[2] == "of {level} L in the tank"
  }
}

test "a setting takes the figure that's shown as an entry, and then follows another tab" {
  set_time_limit(120s)
  (field, figure) = each(("Call-out in dollars", "15"), ("Tank size in liters", "200"))
  (first, second) = (open_in_chromium(), open_tab("/"))
  for tab in [second, first] { tab.click("Settings") }

  for (text, notices) in [("x", 1), (figure, 0)] {
    type_over(first, field, text)
    first.press("enter")
    expect first.count(role(:button, "OK")) == notices
  }

  enter(second, field, "180")
  expect first.value(field) == "180"
  type_over(first, field, figure)
  first.press("enter")
  expect second.value(field) == figure
}
