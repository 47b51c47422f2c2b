import test_tabs { css }
import ../helpers {
  agreed_until, come_back_at, dialogs, enter, open_at_nine, pick, shown, tap, totals,
}

with test_tabs

test "the warning comes at one liter short, and filling the tank clears it" {
  tab = open_at_nine()
  expect shown(tab, ".shares") == ["Biscuit: 57 L · Mochi: 26 L · Pickle: 12 L"]
  enter(tab, "Liters left", "95")
  expect shown(tab, ".balance") == ["0 L to spare"] and shown(tab, ".shortfall p").is_empty()

  enter(tab, "Liters left", "94")
  expect shown(tab, ".balance") == ["1 L short"]
  expect shown(tab, ".shortfall p") == ["1 L short of water, so this can't be quoted yet."]

  tab.click("I've filled the tank")
  expect shown(tab, ".balance") == ["105 L to spare"] and shown(tab, ".shortfall p").is_empty()
}

test "a pet that's skipped to save water keeps its choices" {
  tab = open_at_nine()
  enter(tab, "Liters left", "40")
  tab.click("Skip Biscuit (−57 L)")
  expect totals(tab) == ["$186", "10:42 AM", "38 L"] and shown(tab, ".balance") == ["2 L to spare"]
  tab.click("Leave for another day")
  expect shown(tab, ".balance") == ["55 L short"]
}

test "filling up isn't offered when a full tank wouldn't do" {
  tab = open_at_nine()
  for name in ["Biscuit", "Mochi", "Pickle"] {
    pick(tab, name)
    tap(tab, ["Giant", "Double", "Flea bath"])
  }

  expect shown(tab, ".shortfall p")
    == ["89 L short of water, so this can't be quoted yet. Even a full tank holds only 200 L."]
  expect not tab.is_visible("I've filled the tank")
}

test "filling up is offered when a full tank would just do" {
  tab = open_at_nine()
  enter(tab, "Liters left", "10")
  tab.click("Settings")
  enter(tab, "Tank size in liters", "95")
  tap(tab, ["Done", "I've filled the tank"])
  expect shown(tab, ".balance") == ["0 L to spare"]
}

// The levels are in hundredths of a liter, and run from an empty tank to a full one.
test "whatever level she enters, the visit is quoted just if that's enough" {
  set_time_limit(120s)
  tab = open_at_nine()
  for level in List.filled_by(30, i => i * 677) + [9499, 9500, 1, 20_000] {
    enter(tab, "Liters left", "{level / 100}.{(level % 100).zero_pad(2)}")
    expect tab.is_enabled("Show quote") == (level >= 9500)
    expect tab.is_visible(css(".shortfall")) == (level < 9500)
  }
}

test "the gauge is drawn to the tank's scale" {
  tab = open_at_nine()
  liter = tab.bounding_box(css(".gauge")).width / 200.0
  drawn = tab.bounding_boxes(css(".gauge div")).map(box => (box.width / liter).to_fixed(0))
  expect drawn == ["150", "57", "26", "12"]
}

test "under way, a bath comes off once it's over, and only the others count against the level" {
  set_time_limit(120s)
  tab = agreed_until(9, 44)
  expect tab.value("Liters left") == "150" and totals(tab)[2] == "95 L"
  come_back_at(tab, 9, 45)
  expect tab.value("Liters left") == "93" and totals(tab)[2] == "38 L"
  expect shown(tab, ".balance, .shares") == ["55 L to spare", "Mochi: 26 L · Pickle: 12 L"]

  come_back_at(tab, 9, 50)
  enter(tab, "Liters left", "37")
  expect shown(tab, ".balance") == ["1 L short"] and tab.is_disabled("Show quote")
  enter(tab, "Liters left", "38")
  tab.reload()
  tab.click("Show quote")
  expect dialogs(tab) == ["Your quote"]
  tab.click("Close")

  come_back_at(tab, 10, 15)
  pick(tab, "Mochi")
  tab.click("Flea bath")
  expect totals(tab) == ["$319", "11:50 AM", "47 L"] and shown(tab, ".balance") == ["9 L short"]
  expect shown(tab, ".remedies button") == ["I've filled the tank", "Skip Pickle (−12 L)"]
  tap(tab, ["Fill to 200 L", "Next house", "Visit done"])
  expect tab.value("Liters left") == "153"
}

test "a dog that's added after the end takes only its own water" {
  tab = agreed_until(11, 45)
  expect tab.value("Liters left") == "55" and shown(tab, ".shares") == ["Every bath is over."]
  tap(tab, ["Add a dog", "Next house", "Visit done"])
  expect tab.value("Liters left") == "37"
}

test "each way of saying that the work wasn't done puts back the water since Go ahead" {
  set_time_limit(120s)
  (hour, level, buttons) = each<(Int, Text, List<Text>)>(
    (10, "67", ["Now", "Start over"]),
    (10, "67", ["Next house", "Just clear the pets"]),
    (12, "55", ["Show quote", "Start from now"]),
  )
  tab = agreed_until(hour, 30)
  expect tab.value("Liters left") == level
  tap(tab, buttons)
  expect tab.value("Liters left") == "150"
}

test "the level stops at 0, and only what came off since she gave it is put back" {
  tab = agreed_until(9, 50)
  enter(tab, "Liters left", "20")
  come_back_at(tab, 10, 30)
  expect tab.value("Liters left") == "0" and shown(tab, ".balance") == ["12 L short"]
  tab.click("Next house")
  expect tab.has_text(css(".outcome"), "Just clearing the pets puts back 20 L.")
  tab.click("Just clear the pets")
  expect tab.value("Liters left") == "20"
}

test "the picture's tank doesn't lose a bath twice, or hold more than fits" {
  tab = agreed_until(9, 50)
  tab.type("Time in the picture", "160")
  expect shown(tab, ".tank-level") == ["55 L"]
  tab.click("Fill to 200 L")
  expect shown(tab, ".tank-level") == ["162 L"]
  tab.type("Time in the picture", "0")
  expect shown(tab, ".tank-level") == ["200 L"]
}
