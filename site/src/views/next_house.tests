import test_tabs { BrowserTab, css, open_tab }
import ../helpers {
  agree_with_level, agree_with_no_level, agreed_until, come_back_at, enter, open_at_nine, shown,
  tap,
}

with test_tabs

test "a finished visit leaves less water for the next, which starts now" {
  tab = open_at_nine()
  tab.click("Next house")
  expect shown(tab, ".outcome")
    == ["This clears the pets. If the visit was done, it used 95 L, which leaves 55 L."]
  tab.click("Visit done")
  expect shown(tab, ".tab-name").is_empty() and tab.is_disabled("Now")

  tab.reload()
  tap(tab, ["Add a dog", "Giant", "Double", "De-shed"])
  expect shown(tab, ".balance") == ["22 L short"]
}

test "staying changes nothing, and just clearing uses no water" {
  tab = open_at_nine()
  tap(tab, ["Next house", "Stay here"])
  expect shown(tab, ".tab-name").size == 3
  tap(tab, ["Next house", "Just clear the pets"])
  expect shown(tab, ".tab-name").is_empty() and tab.value("Liters left") == "150"
}

test "a visit that lacked the water, and isn't under way, can't be marked done" {
  tab = open_at_nine()
  enter(tab, "Liters left", each("94", "40"))
  tab.click("Next house")
  expect tab.is_visible("Just clear the pets") and not tab.is_visible("Visit done")
}

// The example takes 95 of her 100 L, and the new dog needs 18.
fn ask_to_leave_when_short() -> BrowserTab {
  tab = agree_with_level(100)
  come_back_at(tab, 11, 39)
  tab.click("Add a dog")
  come_back_at(tab, 11, 45)
  expect tab.value("Liters left") == "5"
  tab.click("Next house")
  tab
}

test "a visit that ran short under way can be marked done, which empties the tank" {
  tab = ask_to_leave_when_short()
  expect tab.is_visible("Visit done")
  expect shown(tab, ".outcome") == [
    "This clears the pets. If the visit was done, it used all the water, which leaves 0 L. "
      + "If you topped up, correct the level afterward. Just clearing the pets puts back 95 L.",
  ]
  tap(tab, ["Visit done", "Add a dog"])
  expect tab.value("Liters left") == "0" and shown(tab, ".balance") == ["18 L short"]
  expect tab.is_disabled("Show quote")
}

test "just clearing a visit that ran short puts its water back" {
  tab = ask_to_leave_when_short()
  tab.click("Just clear the pets")
  expect tab.value("Liters left") == "100"
}

test "a short visit that's agreed can be marked done only from the minute after its start" {
  tab = agree_with_no_level()
  enter(tab, "Liters left", "40")
  tab.click("Next house")
  expect not tab.is_visible("Visit done")
  come_back_at(tab, 9, 1)
  expect tab.is_visible("Visit done")
}

// The example's baths take 57, 26 and 12 L, and are over at 9:45, 10:26 and 11:08.
test "whatever her level under way, Visit done is offered, and leaves what the question says" {
  set_time_limit(5m)
  (hour, minute, due) = each((9, 1, 95), (9, 45, 38), (11, 7, 12), (11, 8, 0))
  level = max(due + each(-200, -1, 1), 0)
  tab = agreed_until(hour, minute)
  enter(tab, "Liters left", "{level}")
  tab.click("Next house")
  left = max(level - due, 0)
  expect tab.has_text(css(".outcome"), "which leaves {left} L.")
  tab.click("Visit done")
  expect tab.value("Liters left") == "{left}"
}

test "finishing in two tabs takes the water once" {
  tabs = [open_at_nine(), open_tab("/")]
  for tab in tabs { tab.click("Next house") }

  for tab in tabs { tab.click("Visit done") }

  expect tabs.map(tab => tab.value("Liters left")) == ["55", "55"]
}

test "a question left open in another tab doesn't end the next house's visit" {
  (first, second) = (open_at_nine(), open_tab("/"))
  second.click("Next house")
  tap(first, ["Next house", "Visit done", "Add a dog"])
  enter(first, "Start", "12:00")
  second.click("Visit done")
  expect shown(first, ".tab-name") == ["Dog 1"]
  expect (first.value("Liters left"), first.value("Start")) == ("55", "12:00")
  expect second.is_visible("Another tab had already moved on, so nothing was changed.")
}

test "Undo doesn't bring a pet along to the next house" {
  tab = open_at_nine()
  tap(tab, ["Remove Biscuit", "Next house", "Visit done", "Undo"])
  expect shown(tab, ".tab-name").is_empty()
  expect tab.is_visible("Biscuit was at an earlier house.")
}

test "a short visit that was never agreed is told to correct the level afterward" {
  tab = open_tab("/")
  enter(tab, "Liters left", "40")
  tab.click("Next house")
  expect shown(tab, ".outcome") == [
    "This clears the pets. The tank didn't have the water for this visit, "
      + "so if you did it, correct the level afterward.",
  ]
}
