// The start, and so start.stet too. A test begins at 9:00 UTC on March 1, 2027.
import test_tabs { BrowserTab, css, open_blank_tab, open_tab, wait }
import ../helpers {
  agree, agree_with_level, agree_with_no_level, agreed_until, backs, bars, come_back_after,
  come_back_at, copied_quote, dialogs, enter, go_ahead, in_chromium, open_at_nine, open_in_chromium,
  pick, press_keys, shown, tap, tickets, totals, water_question,
}

with test_tabs

// Following the clock, and going ahead

// It's 18:00 in Tokyo.
test "the start follows the local clock until it's fixed" {
  tab = open_blank_tab()
  tab.set_time_zone("Asia/Tokyo")
  tab.visit("/")
  wait(2m)
  expect tab.value("Start") == "18:05" and tab.is_disabled("Now")
  wait(5m)
  expect tab.value("Start") == "18:10"

  enter(tab, "Start", "14:30")
  wait(5m)
  tab.reload()
  expect tab.value("Start") == "14:30"
  tab.click("Now")
  expect tab.value("Start") == "18:15"
}

test "the start is up to date as soon as she comes back to the page" {
  tab = open_tab("/")
  wait(5500ms)
  tab.reload()
  tab.hide()
  wait(54500ms)
  tab.show()
  expect tab.value("Start") == "09:05"
}

// She comes back just as a minute begins. The reload puts the page's timers out of step with that.
test "however long she's been away, going ahead never fixes a start that has passed" {
  set_time_limit(120s)
  (minutes_away, promised) = each((1, "09:05"), (5, "09:05"), (6, "09:10"), (56, "10:00"))
  loaded_after = each(500ms, 9500ms, 45500ms)
  tab = open_tab("/")
  wait(loaded_after)
  tab.reload()
  tab.click("Show quote")
  tab.hide()
  wait(1m * minutes_away - loaded_after)
  tab.show()
  tab.click(go_ahead)
  expect tab.value("Start") == promised and tab.is_enabled("Now")
}

test "going ahead stops the times from drifting" {
  tab = open_tab("/")
  wait(1m)
  agree(tab)
  wait(10m)
  expect totals(tab)[1] == "11:45 AM"
}

test "a typed start alone never puts the visit under way" {
  tab = open_at_nine()
  come_back_at(tab, 10, 30)
  pick(tab, "Mochi")
  tab.click("Heavy")
  expect backs(tab) == ["11:11 AM", "11:53 AM", "11:55 AM"]
}

// Biscuit's bath took 57 L, and was over at 9:45.
test "going ahead with a start that has passed puts the visit under way, less the baths so far" {
  tab = open_tab("/")
  come_back_at(tab, 10, 0)
  enter(tab, "Start", "09:00")
  enter(tab, "Liters left", "100")
  agree(tab)
  expect shown(tab, ".current") == ["Mochi: remove a few mats until 10:04 AM"]
  expect tab.value("Liters left") == "43" and totals(tab) == ["$301", "11:40 AM", "38 L"]
}

// Dates

test "a visit that runs past midnight says so" {
  tab = open_at_nine()
  enter(tab, "Start", "23:00")
  expect totals(tab)[1] == "1:40 AM +1 day"
}

test "the next day begins at midnight, and not a minute sooner" {
  tab = open_at_nine()
  enter(tab, "Start", "21:19")
  expect totals(tab)[1] == "11:59 PM"
  enter(tab, "Start", "21:20")
  expect totals(tab)[1] == "12:00 AM +1 day"
}

test "a time that's typed over six hours after it passed is tomorrow's, and the quote says so" {
  set_time_limit(120s)
  tab = open_tab("/")
  come_back_after(tab, 6h + 1m)
  enter(tab, "Start", "09:00")
  tab.click("Show quote")
  expect shown(tab, ".start-date") == ["Mar 2, 2027"]
  expect copied_quote(tab)[0] == "Your grooming quote, starting at 9:00 AM on Mar 2, 2027"
  tab.set_printing(true)
  expect shown(tab, ".hours") == ["From 9:00 AM on Mar 2, 2027, and all done by 11:40 AM"]
}

// It's 1:00 AM on March 2 in Tokyo, and still March 1 in UTC.
test "a time that's typed after midnight may be last night's, by the local calendar" {
  tab = open_blank_tab()
  tab.set_time_zone("Asia/Tokyo")
  wait(7h)
  tab.visit("/")
  enter(tab, "Start", "23:30")
  expect shown(tab, ".start-date") == ["Mar 1, 2027"] and totals(tab)[1] == "2:10 AM +1 day"
  enter(tab, "Start", "00:30")
  expect shown(tab, ".start-date") == []
}

test "going ahead just before midnight keeps tomorrow's date, which goes when tomorrow comes" {
  tab = open_tab("/")
  come_back_after(tab, 14h + 57m)
  agree(tab)
  expect tab.value("Start") == "00:00" and shown(tab, ".start-date") == ["Mar 2, 2027"]
  come_back_after(tab, 3m)
  expect shown(tab, ".start-date") == [] and tab.is_enabled("Now")
}

// New York's clocks go forward early on March 14. It's 8:00 PM there on the 13th.
test "a start keeps its time of day when the clocks change before it" {
  tab = open_blank_tab()
  tab.set_time_zone("America/New_York")
  wait(24h * 12 + 16h)
  tab.visit("/")
  enter(tab, "Start", "09:00")
  expect shown(tab, ".start-date") == ["Mar 14, 2027"]
  come_back_after(tab, 12h)
  expect tab.value("Start") == "09:00" and shown(tab, ".start-date") == []
}

test "a start that was saved with no date is read as if just typed, and only once" {
  set_time_limit(120s)
  (minute, time, date) = each(("180", "03:00", "Mar 1, 2027"), ("179", "02:59", "Mar 2, 2027"))
  tab = open_tab("/")
  tab.store(
    each(test_tabs.TabStorageArea.local, :unsent),
    "curbside.start",
    minute,
    is_heard: false,
  )
  tab.reload()
  come_back_after(tab, 48h)
  tab.reload()
  expect tab.value("Start") == time and shown(tab, ".start-date") == [date]
  tab.click("Now")
  tab.reload()
  expect tab.is_disabled("Now")
}

test "typing yesterday's time again moves the start to today" {
  tab = agree_with_no_level()
  come_back_after(tab, 23h)
  expect shown(tab, ".start-date") == ["Mar 1, 2027"]
  enter(tab, "Start", "09:00")
  tab.click("Start over")
  expect shown(tab, ".start-date") == [] and tab.value("Start") == "09:00"
}

// The question about an old start

const start_question = "Start from now?"

test "yesterday's start is dated and questioned, and she can start from now" {
  tab = agree_with_no_level()
  come_back_after(tab, 25h)
  tab.reload()
  tab.click("Show quote")
  expect dialogs(tab) == [start_question] and shown(tab, ".start-date") == ["Mar 1, 2027"]
  tab.click("Start from now")
  expect shown(tab, ".hours") == ["From 10:00 AM, and all done by 12:40 PM"]
  expect shown(tab, ".back strong")[0] == "11:44 AM" and shown(tab, ".start-date") == []
}

// The visit is planned to end 160 minutes after 9:00, and midnight is 900 minutes after.
test "however long a start has been fixed, it's dated and questioned just when it should be" {
  set_time_limit(5m)
  tab = if each(true, false) { agree_with_no_level() } else { open_at_nine() }
  var elapsed = 0
  for minutes in [0, 160, 161, 361, 899, 900, 1439, 1440, 1500, 1440 * 7, 1440 * 365] {
    come_back_after(tab, 1m * (minutes - elapsed))
    elapsed = minutes
    tab.click("Show quote")
    expect dialogs(tab) == [if minutes > 160 { start_question } else { "Your quote" }]
    if minutes > 160 { tab.click("Keep the old start") }

    date = if minutes >= 900 { " on Mar 1, 2027" } else { "" }
    expect shown(tab, ".hours") == ["From 9:00 AM{date}, and all done by 11:40 AM"]
    tab.click(go_ahead)
    expect shown(tab, ".start-date") == if minutes >= 900 { ["Mar 1, 2027"] } else { [] }
  }
}

test "a time that's typed six hours after it passed is today's, and is questioned" {
  tab = open_tab("/")
  come_back_after(tab, 6h)
  enter(tab, "Start", "09:00")
  tab.click("Show quote")
  expect shown(tab, ".old-hours")
    == ["This visit was set to start at 9:00 AM, and to be done by 11:40 AM, which has passed."]
}

test "closing the question changes nothing, and keeping the start answers it only once" {
  tab = agree_with_no_level()
  come_back_after(tab, 3h)
  tab.click("Show quote")
  if each(true, false) { tab.press("escape") } else { tab.click("Cancel") }
  expect dialogs(tab) == [] and tab.value("Start") == "09:00"
  tap(tab, ["Show quote", "Keep the old start", "Close", "Show quote"])
  expect dialogs(tab) == [start_question]
}

// The reload puts the page's timers out of step with the minute.
test "she's asked the instant that the minute after the visit's end begins" {
  tab = agree_with_no_level()
  come_back_after(tab, 160m + 59500ms)
  tab.reload()
  wait(500ms)
  tab.click("Show quote")
  expect dialogs(tab) == [start_question]
}

// With Biscuit's teeth, the visit ends at 11:45.
test "the water comes first, and then the start, even if that ran out while she checked" {
  tab = agree_with_no_level()
  tab.click("Teeth")
  (before, during) = each((166m, 0m), (165m, 1m))
  come_back_after(tab, before)
  tab.click("Show quote")
  come_back_after(tab, during)
  expect dialogs(tab) == [water_question]
  tab.click("Confirm")
  expect dialogs(tab) == [start_question]
  tab.click("Keep the old start")
  expect shown(tab, ".hours") == ["From 9:00 AM, and all done by 11:45 AM (was 11:40 AM)"]
  tab.press("escape")
  expect tab.is_focused("Show quote")
}

test "a quote stays open as its visit ends, but a question goes if another tab overtakes it" {
  (first, second) = (agree_with_no_level(), open_tab("/"))
  first.click("Show quote")
  second.hide()
  come_back_after(first, 3h)
  expect dialogs(first) == ["Your quote"]
  tap(first, ["Close", "Show quote"])
  expect dialogs(first) == [start_question]
  second.show()
  tap(second, each<List<Text>>(["Now", "Start over"], ["Add a dog"]))
  expect dialogs(first) == []
}

// Starting over

test "changing the start before the visit is under way forgets the agreement, unasked" {
  set_time_limit(120s)
  tab = agree_with_level(150)
  tab.click("Teeth")
  typed = each<Text?>("09:30", none)
  if typed is some(time) { enter(tab, "Start", time) } else { tab.click("Now") }
  tab.click("Show quote")
  expect shown(tab, ".was") == [] and shown(tab, ".total") == ["Total $311"]
}

test "Now and a typed start ask first, and starting over forgets the agreement" {
  set_time_limit(120s)
  (typed, hours) = each<(Text?, Text)>(
    (none, "From 10:30 AM, and all done by 1:10 PM"),
    ("10:15", "From 10:15 AM, and all done by 12:55 PM"),
  )
  tab = agreed_until(10, 30)
  plan = bars(tab)
  for answer in ["Cancel", "Start over"] {
    expect tab.value("Start") == "09:00" and bars(tab) == plan
    if typed is some(time) { enter(tab, "Start", time) } else { tab.click("Now") }
    expect dialogs(tab) == ["Start over?"]
    tab.click(answer)
  }

  tab.reload()
  tab.click("Show quote")
  expect shown(tab, ".hours") == [hours] and shown(tab, ".was") == []

  // It's no longer under way, even with a start that has passed.
  tap(tab, ["Close", "Remove Biscuit"])
  expect totals(tab)[0] == "$186"
}

test "the question about starting over goes when another tab moves on" {
  (first, second) = (agree_with_level(150), open_tab("/"))
  second.hide()
  come_back_at(first, 10, 30)
  first.click("Now")
  expect dialogs(first) == ["Start over?"]
  second.show()
  tap(second, ["Next house", "Visit done"])
  expect dialogs(first) == []
}

// Typing a start, a key at a time

// The time's parts are typed over in turn, from the hour.
fn type_start(tab: BrowserTab, keys: Str) {
  for field in ["Name", "Start"] { tab.focus(field) }
  press_keys(tab, keys)
}

fn agree_on_ten() -> BrowserTab {
  tab = open_in_chromium()
  come_back_at(tab, 9, 57)
  tap(tab, ["Fill to 200 L", "Show quote", go_ahead, "Teeth"])
  tab
}

test "entering the agreed start again keeps the agreement" {
  set_time_limit(120s)
  tab = agree_on_ten()
  type_start(tab, "1 0 0 0 A enter")
  come_back_at(tab, 10, 50)
  expect tab.value("Liters left") == "143"
  tab.click("Show quote")
  expect shown(tab, ".total") == ["Total $311 (was $301)"]
  expect tickets(tab)[0] == "Biscuit | $125 (was $115) | Back inside at 11:49 AM (was 11:44 AM)"
}

test "entering another start forgets the agreement" {
  set_time_limit(120s)
  tab = agree_on_ten()
  type_start(tab, "1 0 3 0 A enter")
  come_back_at(tab, 10, 50)
  tab.click("Show quote")
  expect shown(tab, ".hours") == ["From 10:30 AM, and all done by 1:15 PM"]
  expect tickets(tab)[0] == "Biscuit | $125 | Back inside at 12:19 PM" and shown(tab, ".was") == []
}

// How the start stands at 1:57 PM, when it shows 2:00 PM in each case.
type Standing = following_the_clock | typed_yesterday | agreed

fn open_just_before_two(standing: Standing) -> BrowserTab {
  tab = open_in_chromium()
  if standing == :typed_yesterday {
    enter(tab, "Start", "14:00")
    come_back_after(tab, 24h)
  }

  come_back_at(tab, 13, 57)
  if standing == :agreed { agree(tab) }
  tab
}

// Returns the start, whether it's on another day, and whether the visit is under way.
fn start_of(tab: BrowserTab) -> (Text, Bool, Bool) {
  (tab.value("Start"), tab.is_visible(css(".start-date")), tab.is_visible("Under way"))
}

// Some of these change nothing in the field, and others pass through other times or half of one.
const ways_to_enter_two: List<Text> = [
  "2 0 0 P enter",
  "2 tab tab tab",
  "0 2 0 0 p enter",
  "up down enter",
  "2 3 0 a left backspace 0 0 p shift+tab shift+tab shift+tab",
]

test "whichever keys she uses, just the whole time counts, and it fixes the start for today" {
  set_time_limit(5m)
  standing = each(Standing.following_the_clock, :typed_yesterday, :agreed)
  tab = open_just_before_two(standing)
  type_start(tab, ways_to_enter_two[each(0..ways_to_enter_two.size)])
  come_back_at(tab, 14, 6)
  tab.reload()
  expect start_of(tab) == ("14:00", false, standing == :agreed)
}

test "whichever keys she uses under way, she's asked once about the whole time" {
  set_time_limit(5m)
  tab = open_just_before_two(:agreed)
  come_back_at(tab, 14, 6)
  for keys in ways_to_enter_two {
    type_start(tab, keys)
    expect tab.has_text(css(".outcome"), "Starting over at 2:00")
    tab.click("Cancel")
    expect dialogs(tab) == [] and start_of(tab) == ("14:00", false, true)
  }
}

test "the question waits until she has typed all of the time" {
  set_time_limit(120s)
  tab = in_chromium(agree_with_level(150))
  come_back_at(tab, 10, 30)
  tab.focus("Start")
  press_keys(tab, "1 0 4 5")
  expect dialogs(tab) == []
  if each(true, false) { tab.press("enter") } else { tab.focus("Name") }
  expect tab.has_text(css(".outcome"), "Starting over at 10:45")
  tab.press("escape")
  expect dialogs(tab) == [] and tab.value("Start") == "09:00"
}

test "passing through the start, or leaving half a time in it, changes nothing" {
  set_time_limit(5m)
  is_agreed = each(true, false)
  tab = open_just_before_two(if is_agreed { :agreed } else { :following_the_clock })
  for keys in [
    "right left ctrl+c enter",
    "tab tab tab tab",
    "3 3 0 backspace enter",
    "4 0 delete",
  ] {
    type_start(tab, keys)
  }

  tab.focus("Name")
  come_back_at(tab, 14, 6)
  expect start_of(tab) == (if is_agreed { "14:00" } else { "14:10" }, false, is_agreed)
}

test "a start that follows the clock doesn't move while she's typing it" {
  set_time_limit(120s)
  tab = open_just_before_two(:following_the_clock)
  type_start(tab, "2 0 0")
  come_back_at(tab, 14, 1)
  press_keys(tab, "P enter")
  expect tab.value("Start") == "14:00" and totals(tab)[1] == "4:40 PM"
}

test "a start that she leaves by pressing a button counts before that press does" {
  set_time_limit(120s)
  tab = open_just_before_two(:following_the_clock)
  for (button, start) in [("Now", "14:00"), ("Show quote", "15:00")] {
    type_start(tab, "3 0 0 P")
    tab.click(button)
    expect tab.value("Start") == start
  }

  expect shown(tab, ".hours") == ["From 3:00 PM, and all done by 5:40 PM"]
}

// A test can't point inside the browser's picker, but the page hears none of the keys in it.
test "a time that's picked counts at once, or is asked about, even after she has used the keys" {
  set_time_limit(120s)
  tab = open_just_before_two(:agreed)
  type_start(tab, each("right left space down enter", "2 enter left space down enter"))
  expect totals(tab)[1] == "5:40 PM"
  agree(tab)
  come_back_at(tab, 15, 1)
  type_start(tab, "space down enter")
  expect tab.has_text(css(".outcome"), "Starting over at 4:00")
}
