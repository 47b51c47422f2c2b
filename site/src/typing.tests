// The page's fields, typed a key at a time in Chromium. It reports a time at each key, and may
// report nothing for an entry that's the same as before.
import test_tabs { BrowserTab, css, open_tab }
import ./helpers { come_back_at, dialogs, go_ahead, shown, tap, water_question }

with test_tabs

// Measuring the page moves a test to Chromium.
fn open_in_chromium() -> BrowserTab {
  tab = open_tab("/")
  expect not tab.overflows_horizontally(css("html"))
  tab
}

fn press_keys(tab: BrowserTab, keys: Str) {
  for key in keys.words() { tab.press(key) }
}

// This leaves the cursor in the field.
fn type_over(tab: BrowserTab, field: Str, text: Str) {
  tab.press_in(field, "ctrl+a")
  if text.is_empty() { tab.press("backspace") }
  for key in text.chars {
    tab.press(if key == ' ' { "space" } else { "{key}" })
  }
}

fn enter_level(tab: BrowserTab, text: Str) {
  type_over(tab, "Liters left", text)
  tab.press("enter")
}

test "a level that's refused twice isn't given, even after a reload" {
  set_time_limit(120s)
  tab = open_in_chromium()
  tab.click("Teeth")
  if each<Text?>("40,5", "40 liters", none) is some(text) {
    for _ in 0..2 { enter_level(tab, text) }
  } else {
    enter_level(tab, "")
    press_keys(tab, "8 backspace")
  }

  for _ in 0..2 {
    tab.click("Show quote")
    expect dialogs(tab) == [water_question]
    tab.reload()
  }
}

test "the figure that's shown gives a level, even after an entry that's refused" {
  set_time_limit(120s)
  tab = open_in_chromium()
  tab.click("Teeth")
  for text in ["40,5", "150"] { enter_level(tab, text) }

  tab.click("Show quote")
  expect dialogs(tab) == ["Your quote"] and shown(tab, ".total") == ["Total $311"]
}

const refused_levels: List<Text> = ["", "40,5", "40 liters", "-", "-1", "201"]

// She ends an entry with Enter, or by leaving the field.
test "no two refused entries give a level, however they end, and then a good one does" {
  set_time_limit(5m)
  ending = each("enter", "tab")
  tab = open_in_chromium()
  tab.click("Teeth")
  for first in refused_levels {
    for second in refused_levels {
      enter_level(tab, first)
      type_over(tab, "Liters left", second)
      tab.press(ending)
      tab.click("Show quote")
      expect dialogs(tab) == [water_question] and tab.value("Liters in the tank") == "150"
      tab.press("escape")
    }
  }

  enter_level(tab, "201")
  type_over(tab, "Liters left", "150")
  tab.press(ending)
  tab.click("Show quote")
  expect dialogs(tab) == ["Your quote"]
}

test "nor does the question about the water take a refused answer, however often" {
  set_time_limit(120s)
  tab = open_in_chromium()
  tap(tab, ["Teeth", "Show quote"])
  for text in refused_levels {
    for _ in 0..2 {
      type_over(tab, "Liters in the tank", text)
      tab.press("enter")
      expect dialogs(tab) == [water_question]
    }
  }
}

fn agree_on_a_full_tank() -> BrowserTab {
  tab = open_in_chromium()
  tap(tab, ["Fill to 200 L", "Show quote", go_ahead])
  tab
}

test "after she enters the level that's shown, the field follows the tank and takes it again" {
  set_time_limit(120s)
  tab = agree_on_a_full_tank()
  come_back_at(tab, 9, 30)
  enter_level(tab, "200")
  come_back_at(tab, 9, 50)
  expect tab.value("Liters left") == "143" and tab.is_focused("Liters left")
  enter_level(tab, "200")
  tab.press("tab")
  expect tab.value("Liters left") == "200"
  come_back_at(tab, 10, 26)
  expect tab.value("Liters left") == "174"
}
