import test_tabs { css, open_tab }
import ../helpers {
  agree_with_no_level, come_back_at, dialogs, enter, pick, shown, tap, tickets, totals,
  water_question,
}

with test_tabs

test "her first quote waits for a level, and isn't given without the water" {
  tab = open_tab("/")
  tap(tab, ["Next house", "Just clear the pets", "Add a dog", "Show quote"])
  expect dialogs(tab) == [water_question] and totals(tab) == ["$58", "9:43 AM", "18 L"]
  tab.press("escape")
  expect dialogs(tab) == []

  tab.click("Show quote")
  enter(tab, "Liters in the tank", "17.5")
  expect dialogs(tab) == [] and tab.is_disabled("Show quote")
  expect shown(tab, ".shortfall p") == ["1 L short of water, so this can't be quoted yet."]

  enter(tab, "Liters left", "18")
  tab.reload()
  tab.click("Show quote")
  expect dialogs(tab) == ["Your quote"] and shown(tab, ".back strong") == ["9:43 AM"]
}

test "a changed example asks once, and a later house doesn't" {
  tab = open_tab("/")
  tap(tab, ["Teeth", "Show quote"])
  enter(tab, "Liters in the tank", "201")
  expect dialogs(tab) == [water_question] and tab.is_visible("The tank holds from 0 to 200 L.")
  enter(tab, "Liters in the tank", "150")
  expect shown(tab, ".total") == ["Total $311"]
  expect shown(tab, ".hours") == ["From 9:00 AM, and all done by 11:45 AM"]

  tap(tab, ["Close", "Next house", "Visit done", "Add a dog", "Show quote"])
  expect tab.value("Liters left") == "55" and shown(tab, ".total") == ["Total $58"]
}

test "a visit that needs no water isn't asked about, until it does" {
  tab = open_tab("/")
  tap(tab, ["Next house", "Just clear the pets", "Add a dog", "Nail trim", "Bath and brush"])
  tab.click("Show quote")
  expect shown(tab, ".total") == ["Total $30"]
  tap(tab, ["Close", "Bath and brush", "Show quote"])
  expect dialogs(tab) == [water_question] and tab.value("Liters in the tank") == "150"
  tab.click("Confirm")
  expect dialogs(tab) == ["Your quote"]
}

test "a refused answer doesn't count" {
  set_time_limit(120s)
  tab = open_tab("/")
  tap(tab, ["Teeth", "Show quote"])
  enter(tab, "Liters in the tank", each("201", "-0.5", ""))
  tab.click("Confirm")
  expect dialogs(tab) == [water_question] and tab.has_text(css(".toasts"), "from 0 to 200 L.")
  tap(tab, ["Cancel", "Show quote"])
  expect dialogs(tab) == [water_question] and tab.value("Liters in the tank") == "150"
}

test "only an accepted entry or filling the tank gives a level" {
  set_time_limit(120s)
  (typed, buttons, is_given) = each<(Text?, List<Text>, Bool)>(
    ("120", [], true),
    ("150", [], true),
    (none, ["Fill to 200 L"], true),
    ("1500", [], false),
    ("", [], false),
    (none, ["Liters left"], false),
    (none, ["Next house", "Visit done", "Add a dog"], false),
  )
  tab = open_tab("/")
  if typed is some(text) {
    tab.type("Liters left", text)
    if each(true, false) { tab.press("enter") }
  }

  tap(tab, buttons + ["Teeth"])
  tab.reload()
  tab.click("Show quote")
  expect dialogs(tab) == [if is_given { "Your quote" } else { water_question }]
}

test "resizing the tank gives no level, though it may then look full" {
  tab = open_tab("/")
  tap(tab, ["Teeth", "Settings"])
  enter(tab, "Tank size in liters", "100")
  tap(tab, ["Done", "Show quote"])
  expect dialogs(tab) == [water_question] and tab.value("Liters in the tank") == "100"
  tap(tab, ["Cancel", "Fill to 100 L", "Show quote"])
  expect dialogs(tab) == ["Your quote"] and tab.is_disabled("Fill to 100 L")
}

test "she's asked even if the assumed level is too low, since she may have more" {
  tab = open_tab("/")
  tap(tab, ["Add a dog", "Giant", "Double", "De-shed", "Show quote"])
  expect shown(tab, ".balance") == ["22 L short"]
  enter(tab, "Liters in the tank", "172")
  expect dialogs(tab) == ["Your quote"] and shown(tab, ".balance") == ["0 L to spare"]
}

test "the example is unchanged once its changes are taken back, whatever the van" {
  tab = open_tab("/")
  tap(tab, ["Bath and brush", "Bath and brush", "Remove Biscuit", "Undo", "1 pet", "Show quote"])
  expect dialogs(tab) == ["Your quote"]
}

test "another tab's change withdraws the example's quote, and its answer closes the question" {
  (first, second) = (open_tab("/"), open_tab("/"))
  first.click("Show quote")
  second.click("Teeth")
  expect dialogs(first) == []
  for tab in [first, second] { tab.click("Show quote") }

  expect dialogs(first) == [water_question]
  enter(second, "Liters in the tank", "100")
  expect dialogs(first) == [] and dialogs(second) == ["Your quote"]
}

test "under way, the question is about the rest of the visit, and shows the level now" {
  tab = agree_with_no_level()
  come_back_at(tab, 9, 50)
  pick(tab, "Pickle")
  tap(tab, ["Teeth", "Show quote"])
  expect dialogs(tab) == [water_question] and tab.value("Liters in the tank") == "93"
  expect tab.has_text(css("dialog"), "The rest of this visit needs 38 L.")
  tab.click("Confirm")
  expect shown(tab, ".total") == ["Total $311 (was $301)"]
  expect tickets(tab) == [
    "Biscuit | $115 | Back inside at 10:44 AM",
    "Mochi | $124 | Back inside at 11:43 AM (was 11:38 AM)",
    "Pickle | $57 (was $47) | Back inside at 11:45 AM (was 11:40 AM)",
  ]
}
