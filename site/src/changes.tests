// Changes to the pets and the setup once she has gone ahead, and which come too late. helpers.tests
// has the plan that most tests begin with.
import test_tabs { BrowserTab, css, open_tab }
import ./helpers {
  agree, agree_on_a_full_tank, agree_with_level, agreed_until, backs, bars, come_back_after,
  come_back_at, copied_quote, enter, go_ahead, pick, shown, tap, tickets, totals,
}

with test_tabs

const with_heavy_mats: List<Text> = [
  "Biscuit | $115 | Back inside at 10:59 AM (was 10:44 AM)",
  "Mochi | $147 (was $124) | Back inside at 11:53 AM (was 11:38 AM)",
  "Pickle | $47 | Back inside at 11:55 AM (was 11:40 AM)",
]

fn is_told(tab: BrowserTab, notice: Str) -> Bool { tab.has_text(css(".toasts"), notice) }

test "heavy mats at 9:50 move only what hasn't begun, in every tab and after a reload" {
  set_time_limit(120s)
  tab = agreed_until(9, 50)
  second = open_tab("/")
  pick(tab, "Mochi")
  tab.click("Heavy")
  plan = bars(tab)
  expect plan[..3] + [plan[4]] == [
    "Biscuit: prep, 9:00 AM to 9:16 AM",
    "Biscuit: bath, 9:16 AM to 9:44 AM",
    "Biscuit: dryer, 9:44 AM to 10:23 AM",
    "Mochi: prep, 9:44 AM to 10:26 AM",
  ]
  tab.reload()
  for each_tab in [second, tab] {
    each_tab.click("Show quote")
    expect tickets(each_tab) == with_heavy_mats and bars(each_tab) == plan
    expect shown(each_tab, ".total") == ["Total $324 (was $301)"]
  }

  expect copied_quote(tab) == [
    "Your grooming quote, starting at 9:00 AM",
    "Biscuit (Bath and brush, De-shed): $115, back inside at 10:59 AM (was 10:44 AM)",
    "Mochi (Full haircut, Mat removal): $147 (was $124), back inside at 11:53 AM (was 11:38 AM)",
    "Pickle (Bath and brush, Nail trim): $47, back inside at 11:55 AM (was 11:40 AM)",
    "Call-out: $15",
    "Total: $324 (was $301)",
    "All done by 11:55 AM (was 11:40 AM)",
  ]
  tap(tab, [go_ahead, "Show quote"])
  expect shown(tab, ".was") == [] and shown(tab, ".total") == ["Total $324"] and bars(tab) == plan
}

test "a prep can change in the minute that it ends" {
  tab = agreed_until(10, 11)
  pick(tab, "Mochi")
  tap(tab, ["Heavy", "Show quote"])
  expect tickets(tab) == with_heavy_mats
}

// The reload puts the page's timers out of step with the minute.
test "a prep can't change from the instant that the next minute begins" {
  tab = agreed_until(10, 11)
  test_tabs.wait(59500ms)
  tab.reload()
  pick(tab, "Mochi")
  test_tabs.wait(500ms)
  tab.click("Heavy")
  expect is_told(tab, "That would change Mochi's prep, which is over.")
  expect tab.is_checked("A few") and not tab.is_checked("Heavy") and totals(tab)[0] == "$301"
}

test "each change that comes too late is refused with a notice, and paw balm isn't" {
  set_time_limit(120s)
  tab = agreed_until(10, 30)
  plan = bars(tab)
  tab.click("Teeth")
  expect is_told(tab, "That would change Biscuit's prep, which is over.")
  expect not tab.is_checked("Teeth")

  pick(tab, "Mochi")
  tap(tab, ["Remove Mochi", "Leave for another day"])
  expect is_told(tab, "Mochi has already come out, and can't be removed or skipped.")
  expect not tab.is_visible("Undo") and not tab.is_checked("Leave for another day")

  power = "Enough power to bathe one pet while another dries"
  tap(tab, ["1 pet", power])
  expect is_told(tab, "The prices and the van can't change while a visit is under way.")
  expect tab.is_checked("2 pets") and tab.is_checked(power)

  tab.click("Settings")
  for (field, name, kept, unit) in [
    ("Call-out in dollars", "The call-out", "15", "$15"),
    ("Price of Clip nails", "The price of “Clip nails”", "12", "$12"),
    ("Tank size in liters", "The tank size", "200", "200 L"),
  ] {
    enter(tab, field, "20")
    expect is_told(tab, "{name} can't change while a visit is under way, and is still {unit}.")
    expect tab.value(field) == kept
    tab.click("OK")
  }

  tab.click("Done")
  expect totals(tab)[0] == "$301" and bars(tab) == plan
  pick(tab, "Biscuit")
  tab.click("Paw balm")
  expect totals(tab)[0] == "$306" and backs(tab) == ["10:46 AM", "11:40 AM", "11:42 AM"]
}

test "a pet that hasn't come out can be dropped, and the quote names it" {
  tab = agreed_until(10, 30)
  pick(tab, "Pickle")
  tap(tab, [each("Leave for another day", "Remove Pickle"), "Show quote"])
  expect shown(tab, ".dropped, .total") == ["Dropped: Pickle", "Total $254 (was $301)"]
  expect tickets(tab) == [
    "Biscuit | $115 | Back inside at 10:44 AM",
    "Mochi | $124 | Back inside at 11:24 AM (was 11:38 AM)",
  ]
}

test "a dog that's added after the end comes out now, and the quote goes by the revised end" {
  tab = agreed_until(11, 45)
  tap(tab, ["Add a dog", "Show quote"])
  expect bars(tab).has("Dog 4: prep, 11:45 AM to 11:56 AM")
  expect tickets(tab) == [
    "Biscuit | $115 | Back inside at 10:44 AM",
    "Mochi | $124 | Back inside at 11:38 AM",
    "Pickle | $47 | Back inside at 11:40 AM",
    "Dog 4 New | $43 | Back inside at 12:28 PM",
  ]
  expect shown(tab, ".total") == ["Total $344 (was $301)"]
}

test "a dog that's added a year later is planned, and the wait doesn't count against overlapping" {
  tab = agree_with_level(150)
  come_back_after(tab, 24h * 365)
  tab.click("Add a dog")
  expect totals(tab) == ["$344", "9:43 AM +365 days", "18 L"]
  expect shown(tab, ".time-saved") == ["Overlapping saves 1 h 23 min"]
  expect 1 <= shown(tab, ".tick").size <= 4
}

test "a service can't be taken off if that would shorten a bath that has begun" {
  tab = agree_on_a_full_tank()
  come_back_at(tab, 9, 17)
  tab.click("De-shed")
  expect is_told(tab, "That would shorten Biscuit's bath, which has begun.")
  expect tab.is_checked("De-shed") and totals(tab) == ["$301", "11:40 AM", "95 L"]
}

// Without her mats, Mochi's prep would end at 10:01.
test "a prep can't be cut so short that it would have ended already" {
  tab = agree_on_a_full_tank()
  come_back_at(tab, 10, 2)
  pick(tab, "Mochi")
  tab.click("None")
  expect is_told(tab, "That would make Mochi's prep end before now.") and totals(tab)[0] == "$301"
}

test "a prep can be cut so that it ends in the present minute" {
  tab = agree_on_a_full_tank()
  come_back_at(tab, 10, 1)
  pick(tab, "Mochi")
  tab.click("None")
  expect totals(tab)[0] == "$286" and backs(tab) == ["10:42 AM", "11:36 AM", "11:38 AM"]
  expect shown(tab, ".pet-lane .lane-name") == ["Biscuit", "Mochi", "Pickle"]
}

test "a bath can't be added once the pet is being walked back" {
  tab = open_tab("/")
  tap(tab, ["Next house", "Just clear the pets", "Fill to 200 L"])
  tap(tab, ["Add a cat", "Nail trim", "Bath and brush"])
  expect totals(tab) == ["$27", "9:10 AM", "0 L"]
  expect shown(tab, ".shares") == ["Nobody's having a bath."]
  agree(tab)
  come_back_at(tab, 9, 9)
  tab.click("Flea bath")
  expect is_told(tab, "It's too late to add Cat 1's bath, since a later stage has begun.")
  expect totals(tab) == ["$27", "9:10 AM", "0 L"]
}
