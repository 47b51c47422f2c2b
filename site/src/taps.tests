// The two buttons, +5 min and −5 min. helpers.tests has the plan that most tests begin with.
import test_tabs { BrowserTab, open_tab }
import ./helpers {
  agree, agreed_until, backs, bars, come_back_at, dialogs, go_ahead, pick, shown, tap, tickets,
  totals,
}

with test_tabs

const ahead = "−5 min"
const late = "+5 min"

// Returns the minutes of each step that the run sheet marks.
fn marked(tab: BrowserTab) -> List<Text> { shown(tab, ".run-sheet td:has(.extra)") }

test "running late lengthens the step in hand, and a running dryer keeps its time" {
  set_time_limit(120s)
  tab = agreed_until(10, 15)
  second = open_tab("/")
  for each_tab in [tab, second] { each_tab.click(late) }

  second.close()
  tab.reload()
  expect shown(tab, ".run-sheet tr:has(.extra) > *")
    == ["10:11 AM", "Mochi", "Shampoo and rinse", "24 (10 extra)", "26", "$32"]
  expect shown(tab, ".current") == ["Mochi: shampoo and rinse until 10:35 AM"]
  expect bars(tab).has("Biscuit: dryer, 9:44 AM to 10:23 AM")
  expect backs(tab) == ["10:54 AM", "11:48 AM", "11:50 AM"] and totals(tab)[0] == "$301"

  come_back_at(tab, 11, 50)
  tab.click("Show quote")
  expect dialogs(tab) == ["Your quote"]
  come_back_at(tab, 11, 51)
  tap(tab, ["Close", "Show quote"])
  expect dialogs(tab) == ["Start from now?"]
  tap(tab, ["Start from now", "Close"])
  expect shown(tab, ".extra") == [] and totals(tab) == ["$301", "2:35 PM", "95 L"]
}

// Her prep is 27 minutes with a few mats, and 42 with heavy ones.
test "a step's extra minutes come and go with it" {
  tab = agreed_until(10, 0)
  pick(tab, "Mochi")
  for (button, end) in [(late, "10:16"), ("Heavy", "10:26"), ("A few", "10:16")] {
    tab.click(button)
    expect bars(tab).has("Mochi: prep, 9:44 AM to {end} AM")
  }
}

test "a tap takes five minutes off the step in hand, in every tab and after a reload" {
  set_time_limit(120s)
  tab = agreed_until(10, 30)
  second = open_tab("/")
  tab.click(ahead)
  tab.reload()
  for each_tab in [second, tab] {
    expect shown(each_tab, ".current") == ["Biscuit: rake out undercoat until 10:37 AM"]
    expect shown(each_tab, ".run-sheet tr:has(.extra) > *")
      == ["10:25 AM", "Biscuit", "Rake out undercoat", "12 (5 fewer)", "", "$24"]
    expect shown(each_tab, ".present") == ["Now 10:30 AM"]
    each_tab.click("Show quote")
    expect shown(each_tab, ".total") == ["Total $301"]
    expect shown(each_tab, ".quote .primary") == ["Go ahead"]
    expect tickets(each_tab) == [
      "Biscuit | $115 | Back inside at 10:39 AM (was 10:44 AM)",
      "Mochi | $124 | Back inside at 11:33 AM (was 11:38 AM)",
      "Pickle | $47 | Back inside at 11:35 AM (was 11:40 AM)",
    ]
  }
}

test "a step never comes to end before the present minute" {
  tab = agreed_until(10, 40)
  tab.click(ahead)
  expect shown(tab, ".current") == ["Biscuit: rake out undercoat until 10:40 AM"]
  expect marked(tab) == ["15 (2 fewer)"] and backs(tab) == ["10:42 AM", "11:36 AM", "11:38 AM"]
  expect tab.is_disabled(ahead) and tab.is_enabled(late)
}

test "taps on the two buttons add up, from either tab, and leave no mark if they cancel out" {
  set_time_limit(120s)
  tab = agreed_until(10, 30)
  second = open_tab("/")
  tap(tab, [late, late])
  second.click(ahead)
  expect marked(tab) == ["22 (5 extra)"] and backs(tab) == ["10:49 AM", "11:43 AM", "11:45 AM"]
  tap(tab, [ahead, "Show quote"])
  expect marked(tab) == [] and shown(tab, ".was") == [] and tickets(tab).size == 3
}

test "a shorter bath goes to the dryer sooner, and its water comes off sooner" {
  tab = agreed_until(9, 20)
  tab.click(ahead)
  expect shown(tab, ".progress p")
    == ["Biscuit: shampoo and rinse until 9:31 AM", "Next, Biscuit: condition at 9:31 AM"]
  expect bars(tab)[1..3]
    == ["Biscuit: bath, 9:16 AM to 9:39 AM", "Biscuit: dryer, 9:39 AM to 10:18 AM"]
  expect backs(tab) == ["10:39 AM", "11:33 AM", "11:35 AM"] and totals(tab)[2] == "95 L"
  for (minute, liters) in [(39, "150"), (40, "93")] {
    come_back_at(tab, 9, minute)
    expect tab.value("Liters left") == liters
  }
}

test "a bath can't end while another pet is still in the dryer" {
  tab = agreed_until(10, 15)
  tab.click(ahead)
  expect marked(tab) == ["12 (2 fewer)"] and tab.is_disabled(ahead)
  expect shown(tab, ".current") == ["Mochi: shampoo and rinse until 10:23 AM"]
  expect bars(tab).has("Biscuit: dryer, 9:44 AM to 10:23 AM")
}

test "a running dryer keeps its time, and both buttons are disabled after the end" {
  tab = agreed_until(11, 10)
  tap(tab, [ahead, ahead])
  expect shown(tab, ".current") == ["Mochi: clip and style until 11:18 AM"]
  expect bars(tab).has("Pickle: dryer, 11:07 AM to 11:23 AM")
  expect backs(tab) == ["10:44 AM", "11:28 AM", "11:30 AM"]
  come_back_at(tab, 11, 30)
  expect shown(tab, ".present") == ["Now 11:30 AM"]
  come_back_at(tab, 11, 31)
  expect tab.is_disabled(ahead) and tab.is_disabled(late) and shown(tab, ".present") == []
}

test "minutes that are taken off stay with their step, which takes at least one" {
  set_time_limit(120s)
  tab = agreed_until(9, 55)
  tap(tab, [ahead, ahead])
  expect marked(tab) == ["1 (9 fewer)"]
  pick(tab, "Mochi")
  tab.click("Small")
  expect marked(tab) == ["1 (7 fewer)"] and bars(tab).has("Mochi: prep, 9:44 AM to 9:59 AM")
  tab.click("Heavy")
  expect marked(tab) == []
  tap(tab, ["A few", "Medium"])
  expect marked(tab) == ["1 (9 fewer)"]

  // Her teeth come before her mats, which are then in hand at 9:58.
  tap(tab, ["Small", "Teeth"])
  come_back_at(tab, 9, 58)
  tab.click(late)
  expect marked(tab) == ["6 (2 fewer)"]
}

test "starting over forgets the minutes that were taken off" {
  tab = agreed_until(10, 30)
  tap(tab, [ahead, "Now", "Start over", "Show quote"])
  expect shown(tab, ".hours") == ["From 10:30 AM, and all done by 1:10 PM"] and marked(tab) == []
  expect shown(tab, ".quote .primary") == ["Go ahead at 10:30 AM"]
}

// Each dog is a size, a coat and its one service.
fn new_house_with(dogs: [(Text, Text, Text)]) -> BrowserTab {
  tab = open_tab("/")
  tap(tab, ["Next house", "Just clear the pets", "Fill to 200 L"])
  for (size, coat, service) in dogs {
    tap(tab, ["Add a dog", size, coat, "Bath and brush", service])
  }

  tab
}

test "taking back a stray +5 min brings every pet back as agreed" {
  set_time_limit(120s)
  tab = new_house_with([
    ("Large", "Double", "De-shed"),
    ("Small", "Double", "Tidy-up"),
    ("Medium", "Double", "Bath and brush"),
    ("Large", "Double", "Full haircut"),
  ])
  agree(tab)
  come_back_at(tab, 9, 15)
  tap(tab, [late, ahead, "Show quote"])
  expect backs(tab) == ["10:12 AM", "11:12 AM", "11:34 AM", "12:15 PM"]
  expect shown(tab, ".ticket h3") == ["Dog 3", "Dog 1", "Dog 2", "Dog 4"]
  expect shown(tab, ".was") == []
}

test "a stray +5 min can be taken back later, and after a reload" {
  set_time_limit(120s)
  tab = new_house_with([
    ("Large", "Smooth", "Tidy-up"),
    ("Medium", "Smooth", "De-shed"),
    ("Medium", "Smooth", "Bath and brush"),
  ])
  tap(tab, ["Enough power to bathe one pet while another dries", "Show quote", go_ahead])
  come_back_at(tab, 9, 9)
  tab.click(late)
  come_back_at(tab, 9, 11)
  tab.reload()
  tap(tab, [ahead, "Show quote"])
  expect backs(tab) == ["9:53 AM", "10:33 AM", "10:35 AM"]
  expect shown(tab, ".ticket h3") == ["Dog 2", "Dog 1", "Dog 3"] and shown(tab, ".was") == []
}

test "a stray +5 min can be taken back after a pet is renamed" {
  set_time_limit(120s)
  tab = new_house_with([
    ("Large", "Double", "De-shed"),
    ("Small", "Double", "Tidy-up"),
    ("Medium", "Double", "Bath and brush"),
    ("Large", "Double", "Full haircut"),
  ])
  agree(tab)
  come_back_at(tab, 9, 15)
  tab.click(late)
  pick(tab, "Dog 4")
  tab.type("Name", "Rex")
  tap(tab, [ahead, "Show quote"])
  expect shown(tab, ".ticket h3") == ["Dog 3", "Dog 1", "Dog 2", "Rex"]
  expect shown(tab, ".back strong") == ["10:12 AM", "11:12 AM", "11:34 AM", "12:15 PM"]
  expect shown(tab, ".was") == []
}
