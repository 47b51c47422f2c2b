import test_tabs { BrowserTab, css, open_tab }
import ../helpers { enter, shown, totals }

with test_tabs

fn tap(tab: BrowserTab, buttons: [Str]) {
  for button in buttons { tab.click(button) }
}

// Returns the heading of each dialog that's open.
fn dialogs(tab: BrowserTab) -> List<Text> { shown(tab, "dialog h2") }

const water_question = "How many liters are left?"

test "her first quote waits for a level, and isn't given without the water" {
  tab = open_tab("/")
  tap(tab, ["Next house", "Just clear the pets", "Add a dog", "Show quote"])
  expect dialogs(tab) == [water_question] and totals(tab) == ["$58", "9:43 AM", "18 L"]
  tab.press("escape")
  expect dialogs(tab) == []

  tab.click("Show quote")
  enter(tab, "Liters in the tank", "17.5")
  expect dialogs(tab) == [] and tab.is_disabled("Show quote")
  expect shown(tab, ".shortfall p") == ["1 L short of water, so this can't be quoted yet."]

  enter(tab, "Liters left", "18")
  tab.reload()
  tab.click("Show quote")
  expect dialogs(tab) == ["Your quote"] and shown(tab, ".back strong") == ["9:43 AM"]
}
