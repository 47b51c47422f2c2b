// Giving the tank's level, in Liters left or when Show quote asks for it. views/water.tests has
// what the page then does with it.
import test_tabs { BrowserTab, css, open_tab }
import ./helpers {
  agree_on_a_full_tank, agree_with_level, agree_with_no_level, come_back_at, dialogs, enter,
  in_chromium, open_at_nine, open_in_chromium, pick, press_keys, shown, tap, tickets, totals,
  type_over, water_question,
}

with test_tabs

// The question before her first quote

test "her first quote waits for a level, and isn't given without the water" {
  tab = open_tab("/")
  tap(tab, ["Next house", "Just clear the pets", "Add a dog", "Show quote"])
  expect dialogs(tab) == [water_question] and totals(tab) == ["$58", "9:43 AM", "18 L"]
  tab.press("escape")
  expect dialogs(tab) == []

  tab.click("Show quote")
  enter(tab, "Liters in the tank", "17.5")
  expect dialogs(tab) == [] and tab.is_disabled("Show quote")
  expect shown(tab, ".shortfall p") == ["1 L short of water, so this can't be quoted yet."]

  enter(tab, "Liters left", "18")
  tab.reload()
  tab.click("Show quote")
  expect dialogs(tab) == ["Your quote"] and shown(tab, ".back strong") == ["9:43 AM"]
}

test "a changed example asks once, and a later house doesn't" {
  tab = open_tab("/")
  tap(tab, ["Teeth", "Show quote"])
  enter(tab, "Liters in the tank", "201")
  expect dialogs(tab) == [water_question] and tab.is_visible("The tank holds from 0 to 200 L.")
  enter(tab, "Liters in the tank", "150")
  expect shown(tab, ".total") == ["Total $311"]
  expect shown(tab, ".hours") == ["From 9:00 AM, and all done by 11:45 AM"]

  tap(tab, ["Close", "Next house", "Visit done", "Add a dog", "Show quote"])
  expect tab.value("Liters left") == "55" and shown(tab, ".total") == ["Total $58"]
}

test "a visit that needs no water isn't asked about, until it does" {
  tab = open_tab("/")
  tap(tab, ["Next house", "Just clear the pets", "Add a dog", "Nail trim", "Bath and brush"])
  tab.click("Show quote")
  expect shown(tab, ".total") == ["Total $30"]
  tap(tab, ["Close", "Bath and brush", "Show quote"])
  expect dialogs(tab) == [water_question] and tab.value("Liters in the tank") == "150"
  tab.click("Confirm")
  expect dialogs(tab) == ["Your quote"]
}

test "a refused answer doesn't count" {
  set_time_limit(120s)
  tab = open_tab("/")
  tap(tab, ["Teeth", "Show quote"])
  enter(tab, "Liters in the tank", each("201", "-0.5", ""))
  tab.click("Confirm")
  expect dialogs(tab) == [water_question] and tab.has_text(css(".toasts"), "from 0 to 200 L.")
  tap(tab, ["Cancel", "Show quote"])
  expect dialogs(tab) == [water_question] and tab.value("Liters in the tank") == "150"
}

test "only an accepted entry or filling the tank gives a level" {
  set_time_limit(120s)
  (typed, buttons, is_given) = each<(Text?, List<Text>, Bool)>(
    ("120", [], true),
    ("150", [], true),
    (none, ["Fill to 200 L"], true),
    ("1500", [], false),
    ("", [], false),
    (none, ["Liters left"], false),
    (none, ["Next house", "Visit done", "Add a dog"], false),
  )
  tab = open_tab("/")
  if typed is some(text) {
    tab.type("Liters left", text)
    if each(true, false) { tab.press("enter") }
  }

  tap(tab, buttons + ["Teeth"])
  tab.reload()
  tab.click("Show quote")
  expect dialogs(tab) == [if is_given { "Your quote" } else { water_question }]
}

test "resizing the tank gives no level, though it may then look full" {
  tab = open_tab("/")
  tap(tab, ["Teeth", "Settings"])
  enter(tab, "Tank size in liters", "100")
  tap(tab, ["Done", "Show quote"])
  expect dialogs(tab) == [water_question] and tab.value("Liters in the tank") == "100"
  tap(tab, ["Cancel", "Fill to 100 L", "Show quote"])
  expect dialogs(tab) == ["Your quote"] and tab.is_disabled("Fill to 100 L")
}

test "she's asked even if the assumed level is too low, since she may have more" {
  tab = open_tab("/")
  tap(tab, ["Add a dog", "Giant", "Double", "De-shed", "Show quote"])
  expect shown(tab, ".balance") == ["22 L short"]
  enter(tab, "Liters in the tank", "172")
  expect dialogs(tab) == ["Your quote"] and shown(tab, ".balance") == ["0 L to spare"]
}

test "the example is unchanged once its changes are taken back, whatever the van" {
  tab = open_tab("/")
  tap(tab, ["Bath and brush", "Bath and brush", "Remove Biscuit", "Undo", "1 pet", "Show quote"])
  expect dialogs(tab) == ["Your quote"]
}

test "another tab's change withdraws the example's quote, and its answer closes the question" {
  (first, second) = (open_tab("/"), open_tab("/"))
  first.click("Show quote")
  second.click("Teeth")
  expect dialogs(first) == []
  for tab in [first, second] { tab.click("Show quote") }

  expect dialogs(first) == [water_question]
  enter(second, "Liters in the tank", "100")
  expect dialogs(first) == [] and dialogs(second) == ["Your quote"]
}

test "under way, the question is about the rest of the visit, and shows the level now" {
  tab = agree_with_no_level()
  come_back_at(tab, 9, 50)
  pick(tab, "Pickle")
  tap(tab, ["Teeth", "Show quote"])
  expect dialogs(tab) == [water_question] and tab.value("Liters in the tank") == "93"
  expect tab.has_text(css("dialog"), "The rest of this visit needs 38 L.")
  tab.click("Confirm")
  expect shown(tab, ".total") == ["Total $311 (was $301)"]
  expect tickets(tab) == [
    "Biscuit | $115 | Back inside at 10:44 AM",
    "Mochi | $124 | Back inside at 11:43 AM (was 11:38 AM)",
    "Pickle | $57 (was $47) | Back inside at 11:45 AM (was 11:40 AM)",
  ]
}

// Entries in Liters left

test "a mistyped level is turned down, and never taken for a full tank" {
  tab = open_at_nine()
  enter(tab, "Liters left", each("500", "-5", "-0.5", "1e30", ""))
  expect shown(tab, ".balance") == ["55 L to spare"]
}

test "a level with half a liter in it still stops the quote" {
  tab = open_at_nine()
  enter(tab, "Liters left", "40.5")
  expect tab.is_disabled("Show quote") and shown(tab, ".balance") == ["55 L short"]
}

// Typing a level, a key at a time

fn enter_level(tab: BrowserTab, text: Str) {
  type_over(tab, "Liters left", text)
  tab.press("enter")
}

test "a level that's refused twice isn't given, even after a reload" {
  set_time_limit(120s)
  tab = open_in_chromium()
  tab.click("Teeth")
  if each<Text?>("40,5", "40 liters", none) is some(text) {
    for _ in 0..2 { enter_level(tab, text) }
  } else {
    enter_level(tab, "")
    press_keys(tab, "8 backspace")
  }

  for _ in 0..2 {
    tab.click("Show quote")
    expect dialogs(tab) == [water_question]
    tab.reload()
  }
}

test "the figure that's shown gives a level, even after an entry that's refused" {
  set_time_limit(120s)
  tab = open_in_chromium()
  tab.click("Teeth")
  for text in ["40,5", "150"] { enter_level(tab, text) }

  tab.click("Show quote")
  expect dialogs(tab) == ["Your quote"] and shown(tab, ".total") == ["Total $311"]
}

const refused_levels: List<Text> = ["", "40,5", "40 liters", "-", "-1", "201"]

// She ends an entry with Enter, or by leaving the field.
test "no two refused entries give a level, however they end, and then a good one does" {
  set_time_limit(5m)
  ending = each("enter", "tab")
  tab = open_in_chromium()
  tab.click("Teeth")
  for first in refused_levels {
    for second in refused_levels {
      enter_level(tab, first)
      type_over(tab, "Liters left", second)
      tab.press(ending)
    }

    tab.click("Show quote")
    expect dialogs(tab) == [water_question] and tab.value("Liters in the tank") == "150"
    tab.press("escape")
  }

  enter_level(tab, "201")
  type_over(tab, "Liters left", "150")
  tab.press(ending)
  tab.click("Show quote")
  expect dialogs(tab) == ["Your quote"]
}

test "nor does the question about the water take a refused answer, however often" {
  set_time_limit(120s)
  tab = open_in_chromium()
  tap(tab, ["Teeth", "Show quote"])
  for text in refused_levels {
    for _ in 0..2 {
      type_over(tab, "Liters in the tank", text)
      tab.press("enter")
      expect dialogs(tab) == [water_question]
    }
  }
}

test "after she enters the level that's shown, the field follows the tank and takes it again" {
  set_time_limit(120s)
  tab = in_chromium(agree_on_a_full_tank())
  come_back_at(tab, 9, 30)
  enter_level(tab, "200")
  come_back_at(tab, 9, 50)
  expect tab.value("Liters left") == "143" and tab.is_focused("Liters left")
  enter_level(tab, "200")
  tab.press("tab")
  expect tab.value("Liters left") == "200"
  come_back_at(tab, 10, 26)
  expect tab.value("Liters left") == "174"
}

// These are the minute at which each of the example's baths is over, and its liters.
const baths = [(45, 57), (86, 26), (128, 12)]

// She enters the figure that's shown, or else the same one each time, which the first time may be
// the one that's shown.
test "every level that she enters counts, and each bath comes off it, whenever the bath ends" {
  set_time_limit(5m)
  (usual, ending) = (each<Int?>(none, 200, 120), each("enter", "tab"))
  ends_as_she_types = each(true, false)
  tab = in_chromium(agree_on_a_full_tank())
  var level = 200
  for (over_at, liters) in baths {
    come_back_at(tab, 9, over_at - 1)
    level = usual else level
    type_over(tab, "Liters left", "{level}")
    if not ends_as_she_types { tab.press(ending) }
    come_back_at(tab, 9, over_at)
    if ends_as_she_types { tab.press(ending) } else { level -= liters }
    expect tab.value("Liters left") == "{level}"
    expect shown(tab, ".totals .detail")[2] == "of {level} L in the tank"
  }
}

test "a bath that ends while she's typing a level doesn't take her entry away" {
  set_time_limit(120s)
  tab = in_chromium(agree_with_level(150))
  come_back_at(tab, 9, 44)
  tab.type("Liters left", "80")
  test_tabs.wait(61s)
  tab.press("enter")
  expect tab.value("Liters left") == "80"
}
