// The page's fields, typed a key at a time in Chromium. It reports a time at each key, and may
// report nothing for an entry that's the same as before.
import test_tabs { BrowserTab, css, open_tab, role }
import ./helpers {
  agree, agree_on_a_full_tank, come_back_after, come_back_at, dialogs, enter, go_ahead, in_chromium,
  open_in_chromium, shown, tap, tickets, totals, water_question,
}

with test_tabs

fn press_keys(tab: BrowserTab, keys: Str) {
  for key in keys.words() { tab.press(key) }
}

// This leaves the cursor in the field.
fn type_over(tab: BrowserTab, field: Str, text: Str) {
  tab.press_in(field, "ctrl+a")
  if text.is_empty() { tab.press("backspace") }
  for key in text.chars {
    tab.press(if key == ' ' { "space" } else { "{key}" })
  }
}

fn enter_level(tab: BrowserTab, text: Str) {
  type_over(tab, "Liters left", text)
  tab.press("enter")
}

test "a level that's refused twice isn't given, even after a reload" {
  set_time_limit(120s)
  tab = open_in_chromium()
  tab.click("Teeth")
  if each<Text?>("40,5", "40 liters", none) is some(text) {
    for _ in 0..2 { enter_level(tab, text) }
  } else {
    enter_level(tab, "")
    press_keys(tab, "8 backspace")
  }

  for _ in 0..2 {
    tab.click("Show quote")
    expect dialogs(tab) == [water_question]
    tab.reload()
  }
}

test "the figure that's shown gives a level, even after an entry that's refused" {
  set_time_limit(120s)
  tab = open_in_chromium()
  tab.click("Teeth")
  for text in ["40,5", "150"] { enter_level(tab, text) }

  tab.click("Show quote")
  expect dialogs(tab) == ["Your quote"] and shown(tab, ".total") == ["Total $311"]
}

const refused_levels: List<Text> = ["", "40,5", "40 liters", "-", "-1", "201"]

// She ends an entry with Enter, or by leaving the field.
test "no two refused entries give a level, however they end, and then a good one does" {
  set_time_limit(5m)
  ending = each("enter", "tab")
  tab = open_in_chromium()
  tab.click("Teeth")
  for first in refused_levels {
    for second in refused_levels {
      enter_level(tab, first)
      type_over(tab, "Liters left", second)
      tab.press(ending)
    }

    tab.click("Show quote")
    expect dialogs(tab) == [water_question] and tab.value("Liters in the tank") == "150"
    tab.press("escape")
  }

  enter_level(tab, "201")
  type_over(tab, "Liters left", "150")
  tab.press(ending)
  tab.click("Show quote")
  expect dialogs(tab) == ["Your quote"]
}

test "nor does the question about the water take a refused answer, however often" {
  set_time_limit(120s)
  tab = open_in_chromium()
  tap(tab, ["Teeth", "Show quote"])
  for text in refused_levels {
    for _ in 0..2 {
      type_over(tab, "Liters in the tank", text)
      tab.press("enter")
      expect dialogs(tab) == [water_question]
    }
  }
}

test "after she enters the level that's shown, the field follows the tank and takes it again" {
  set_time_limit(120s)
  tab = in_chromium(agree_on_a_full_tank())
  come_back_at(tab, 9, 30)
  enter_level(tab, "200")
  come_back_at(tab, 9, 50)
  expect tab.value("Liters left") == "143" and tab.is_focused("Liters left")
  enter_level(tab, "200")
  tab.press("tab")
  expect tab.value("Liters left") == "200"
  come_back_at(tab, 10, 26)
  expect tab.value("Liters left") == "174"
}

// These are the minute at which each of the example's baths is over, and its liters.
const baths = [(45, 57), (86, 26), (128, 12)]

// She enters the figure that's shown, or else the same one each time, which the first time may be
// the one that's shown.
test "every level that she enters counts, and each bath comes off it, whenever the bath ends" {
  set_time_limit(5m)
  (usual, ending) = (each<Int?>(none, 200, 120), each("enter", "tab"))
  ends_as_she_types = each(true, false)
  tab = in_chromium(agree_on_a_full_tank())
  var level = 200
  for (over_at, liters) in baths {
    come_back_at(tab, 9, over_at - 1)
    level = usual else level
    type_over(tab, "Liters left", "{level}")
    if not ends_as_she_types { tab.press(ending) }
    come_back_at(tab, 9, over_at)
    if ends_as_she_types { tab.press(ending) } else { level -= liters }
    expect tab.value("Liters left") == "{level}"
    expect shown(tab, ".totals .detail")[2] == "of {level} L in the tank"
  }
}

test "a setting takes the figure that's shown as an entry, and then follows another tab" {
  set_time_limit(120s)
  (field, figure) = each(("Call-out in dollars", "15"), ("Tank size in liters", "200"))
  (first, second) = (open_in_chromium(), open_tab("/"))
  for tab in [second, first] { tab.click("Settings") }

  for (text, notices) in [("x", 1), (figure, 0)] {
    type_over(first, field, text)
    first.press("enter")
    expect first.count(role(:button, "OK")) == notices
  }

  enter(second, field, "180")
  expect first.value(field) == "180"
  type_over(first, field, figure)
  first.press("enter")
  expect second.value(field) == figure
}

// The time's parts are typed over in turn, from the hour.
fn type_start(tab: BrowserTab, keys: Str) {
  for field in ["Name", "Start"] { tab.focus(field) }
  press_keys(tab, keys)
}

fn agree_on_ten() -> BrowserTab {
  tab = open_in_chromium()
  come_back_at(tab, 9, 57)
  tap(tab, ["Fill to 200 L", "Show quote", go_ahead, "Teeth"])
  tab
}

test "entering the agreed start again keeps the agreement" {
  set_time_limit(120s)
  tab = agree_on_ten()
  type_start(tab, "1 0 0 0 A enter")
  come_back_at(tab, 10, 50)
  expect tab.value("Liters left") == "143"
  tab.click("Show quote")
  expect shown(tab, ".total") == ["Total $311 (was $301)"]
  expect tickets(tab)[0] == "Biscuit | $125 (was $115) | Back inside at 11:49 AM (was 11:44 AM)"
}

test "entering another start forgets the agreement" {
  set_time_limit(120s)
  tab = agree_on_ten()
  type_start(tab, "1 0 3 0 A enter")
  come_back_at(tab, 10, 50)
  tab.click("Show quote")
  expect shown(tab, ".hours") == ["From 10:30 AM, and all done by 1:15 PM"]
  expect tickets(tab)[0] == "Biscuit | $125 | Back inside at 12:19 PM" and shown(tab, ".was") == []
}

// How the start stands at 1:57 PM, when it shows 2:00 PM in each case.
type Standing = following_the_clock | typed_yesterday | agreed

fn open_just_before_two(standing: Standing) -> BrowserTab {
  tab = open_in_chromium()
  if standing == :typed_yesterday {
    enter(tab, "Start", "14:00")
    come_back_after(tab, 24h)
  }

  come_back_at(tab, 13, 57)
  if standing == :agreed { agree(tab) }
  tab
}

// Returns the start, whether it's on another day, and whether the visit is under way.
fn start_of(tab: BrowserTab) -> (Text, Bool, Bool) {
  (tab.value("Start"), tab.is_visible(css(".start-date")), tab.is_visible("Under way"))
}

// Some of these change nothing in the field, and others pass through other times or half of one.
const ways_to_enter_two: List<Text> = [
  "2 0 0 P enter",
  "2 tab tab tab",
  "0 2 0 0 p enter",
  "up down enter",
  "2 3 0 a left backspace 0 0 p shift+tab shift+tab shift+tab",
]

test "whichever keys she uses, just the whole time counts, and it fixes the start for today" {
  set_time_limit(5m)
  standing = each(Standing.following_the_clock, :typed_yesterday, :agreed)
  tab = open_just_before_two(standing)
  type_start(tab, ways_to_enter_two[each(0..ways_to_enter_two.size)])
  come_back_at(tab, 14, 6)
  tab.reload()
  expect start_of(tab) == ("14:00", false, standing == :agreed)
}

test "whichever keys she uses under way, she's asked once about the whole time" {
  set_time_limit(5m)
  tab = open_just_before_two(:agreed)
  come_back_at(tab, 14, 6)
  for keys in ways_to_enter_two {
    type_start(tab, keys)
    expect tab.has_text(css(".outcome"), "Starting over at 2:00")
    tab.click("Cancel")
    expect dialogs(tab) == [] and start_of(tab) == ("14:00", false, true)
  }
}

test "passing through the start, or leaving half a time in it, changes nothing" {
  set_time_limit(5m)
  is_agreed = each(true, false)
  tab = open_just_before_two(if is_agreed { :agreed } else { :following_the_clock })
  for keys in [
    "right left ctrl+c enter",
    "tab tab tab tab",
    "3 3 0 backspace enter",
    "4 0 delete",
  ] {
    type_start(tab, keys)
  }

  tab.focus("Name")
  come_back_at(tab, 14, 6)
  expect start_of(tab) == (if is_agreed { "14:00" } else { "14:10" }, false, is_agreed)
}

test "a start that follows the clock doesn't move while she's typing it" {
  set_time_limit(120s)
  tab = open_just_before_two(:following_the_clock)
  type_start(tab, "2 0 0")
  come_back_at(tab, 14, 1)
  press_keys(tab, "P enter")
  expect tab.value("Start") == "14:00" and totals(tab)[1] == "4:40 PM"
}

test "a start that she leaves by pressing a button counts before that press does" {
  set_time_limit(120s)
  tab = open_just_before_two(:following_the_clock)
  for (button, start) in [("Now", "14:00"), ("Show quote", "15:00")] {
    type_start(tab, "3 0 0 P")
    tab.click(button)
    expect tab.value("Start") == start
  }

  expect shown(tab, ".hours") == ["From 3:00 PM, and all done by 5:40 PM"]
}

// A test can't point inside the browser's picker, but the page hears none of the keys in it.
test "a time that's picked counts at once, or is asked about, even after she has used the keys" {
  set_time_limit(120s)
  tab = open_just_before_two(:agreed)
  type_start(tab, each("right left space down enter", "2 enter left space down enter"))
  expect totals(tab)[1] == "5:40 PM"
  agree(tab)
  come_back_at(tab, 15, 1)
  type_start(tab, "space down enter")
  expect tab.has_text(css(".outcome"), "Starting over at 4:00")
}
