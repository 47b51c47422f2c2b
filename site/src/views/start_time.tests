import test_tabs { open_blank_tab, open_tab, wait }
import ../helpers {
  agree, agree_with_no_level, come_back_after, come_back_at, copied_quote, dialogs, enter, go_ahead,
  open_at_nine, shown, tap, totals, water_question,
}

with test_tabs

// A test begins at 9:00 UTC, which is 18:00 in Tokyo.
test "the start follows the local clock until it's fixed" {
  tab = open_blank_tab()
  tab.set_time_zone("Asia/Tokyo")
  tab.visit("/")
  wait(2m)
  expect tab.value("Start") == "18:05" and tab.is_disabled("Now")
  wait(5m)
  expect tab.value("Start") == "18:10"

  enter(tab, "Start", "14:30")
  wait(5m)
  tab.reload()
  expect tab.value("Start") == "14:30"
  tab.click("Now")
  expect tab.value("Start") == "18:15"
}

test "the start is up to date as soon as she comes back to the page" {
  tab = open_tab("/")
  wait(5500ms)
  tab.reload()
  tab.hide()
  wait(54500ms)
  tab.show()
  expect tab.value("Start") == "09:05"
}

// She comes back just as a minute begins. The reload puts the page's timers out of step with that.
test "however long she's been away, going ahead never fixes a start that has passed" {
  set_time_limit(120s)
  (minutes_away, promised) = each((1, "09:05"), (5, "09:05"), (6, "09:10"), (56, "10:00"))
  loaded_after = each(500ms, 9500ms, 45500ms)
  tab = open_tab("/")
  wait(loaded_after)
  tab.reload()
  tab.click("Show quote")
  tab.hide()
  wait(1m * minutes_away - loaded_after)
  tab.show()
  tab.click(go_ahead)
  expect tab.value("Start") == promised and tab.is_enabled("Now")
}

test "a visit that runs past midnight says so" {
  tab = open_at_nine()
  enter(tab, "Start", "23:00")
  expect totals(tab)[1] == "1:40 AM +1 day"
}

test "the next day begins at midnight, and not a minute sooner" {
  tab = open_at_nine()
  enter(tab, "Start", "21:19")
  expect totals(tab)[1] == "11:59 PM"
  enter(tab, "Start", "21:20")
  expect totals(tab)[1] == "12:00 AM +1 day"
}

const start_question = "Start from now?"

// A test begins on March 1, 2027.
test "yesterday's start is dated and questioned, and she can start from now" {
  tab = agree_with_no_level()
  come_back_after(tab, 25h)
  tab.reload()
  tab.click("Show quote")
  expect dialogs(tab) == [start_question] and shown(tab, ".start-date") == ["Mar 1, 2027"]
  tab.click("Start from now")
  expect shown(tab, ".hours") == ["From 10:00 AM, and all done by 12:40 PM"]
  expect shown(tab, ".back strong")[0] == "11:44 AM" and shown(tab, ".start-date") == []
}

// The visit is planned to end 160 minutes after 9:00, and midnight is 900 minutes after.
test "however long a start has been fixed, it's dated and questioned just when it should be" {
  set_time_limit(5m)
  tab = if each(true, false) { agree_with_no_level() } else { open_at_nine() }
  var elapsed = 0
  for minutes in [0, 160, 161, 361, 899, 900, 1439, 1440, 1500, 1440 * 7, 1440 * 365] {
    come_back_after(tab, 1m * (minutes - elapsed))
    elapsed = minutes
    tab.click("Show quote")
    expect dialogs(tab) == [if minutes > 160 { start_question } else { "Your quote" }]
    if minutes > 160 { tab.click("Keep the old start") }

    date = if minutes >= 900 { " on Mar 1, 2027" } else { "" }
    expect shown(tab, ".hours") == ["From 9:00 AM{date}, and all done by 11:40 AM"]
    tab.click(go_ahead)
    expect shown(tab, ".start-date") == if minutes >= 900 { ["Mar 1, 2027"] } else { [] }
  }
}

test "a time that's typed over six hours after it passed is tomorrow's, and the quote says so" {
  set_time_limit(120s)
  tab = open_tab("/")
  come_back_after(tab, 6h + 1m)
  enter(tab, "Start", "09:00")
  tab.click("Show quote")
  expect shown(tab, ".start-date") == ["Mar 2, 2027"]
  expect copied_quote(tab)[0] == "Your grooming quote, starting at 9:00 AM on Mar 2, 2027"
  tab.set_printing(true)
  expect shown(tab, ".hours") == ["From 9:00 AM on Mar 2, 2027, and all done by 11:40 AM"]
}

// It's 1:00 AM on March 2 in Tokyo, and still March 1 in UTC.
test "a time that's typed after midnight may be last night's, by the local calendar" {
  tab = open_blank_tab()
  tab.set_time_zone("Asia/Tokyo")
  wait(7h)
  tab.visit("/")
  enter(tab, "Start", "23:30")
  expect shown(tab, ".start-date") == ["Mar 1, 2027"] and totals(tab)[1] == "2:10 AM +1 day"
  enter(tab, "Start", "00:30")
  expect shown(tab, ".start-date") == []
}

test "going ahead just before midnight keeps tomorrow's date, which goes when tomorrow comes" {
  tab = open_tab("/")
  come_back_after(tab, 14h + 57m)
  agree(tab)
  expect tab.value("Start") == "00:00" and shown(tab, ".start-date") == ["Mar 2, 2027"]
  come_back_after(tab, 3m)
  expect shown(tab, ".start-date") == [] and tab.is_enabled("Now")
}

// New York's clocks go forward early on March 14. It's 8:00 PM there on the 13th.
test "a start keeps its time of day when the clocks change before it" {
  tab = open_blank_tab()
  tab.set_time_zone("America/New_York")
  wait(24h * 12 + 16h)
  tab.visit("/")
  enter(tab, "Start", "09:00")
  expect shown(tab, ".start-date") == ["Mar 14, 2027"]
  come_back_after(tab, 12h)
  expect tab.value("Start") == "09:00" and shown(tab, ".start-date") == []
}

test "a start that was saved with no date is read as if just typed, and only once" {
  set_time_limit(120s)
  (minute, time, date) = each(("180", "03:00", "Mar 1, 2027"), ("179", "02:59", "Mar 2, 2027"))
  tab = open_tab("/")
  tab.store(
    each(test_tabs.TabStorageArea.local, :unsent),
    "curbside.start",
    minute,
    is_heard: false,
  )
  tab.reload()
  come_back_after(tab, 48h)
  tab.reload()
  expect tab.value("Start") == time and shown(tab, ".start-date") == [date]
  tab.click("Now")
  tab.reload()
  expect tab.is_disabled("Now")
}

test "a time that's typed six hours after it passed is today's, and is questioned" {
  tab = open_tab("/")
  come_back_after(tab, 6h)
  enter(tab, "Start", "09:00")
  tab.click("Show quote")
  expect shown(tab, ".old-hours")
    == ["This visit was set to start at 9:00 AM, and to be done by 11:40 AM, which has passed."]
}

test "closing the question changes nothing, and keeping the start answers it only once" {
  tab = agree_with_no_level()
  come_back_after(tab, 3h)
  tab.click("Show quote")
  if each(true, false) { tab.press("escape") } else { tab.click("Cancel") }
  expect dialogs(tab) == [] and tab.value("Start") == "09:00"
  tap(tab, ["Show quote", "Keep the old start", "Close", "Show quote"])
  expect dialogs(tab) == [start_question]
}

// The reload puts the page's timers out of step with the minute.
test "she's asked the instant that the minute after the visit's end begins" {
  tab = agree_with_no_level()
  come_back_after(tab, 160m + 59500ms)
  tab.reload()
  wait(500ms)
  tab.click("Show quote")
  expect dialogs(tab) == [start_question]
}

// With Biscuit's teeth, the visit ends at 11:45.
test "the water comes first, and then the start, even if that ran out while she checked" {
  tab = agree_with_no_level()
  tab.click("Teeth")
  (before, during) = each((166m, 0m), (165m, 1m))
  come_back_after(tab, before)
  tab.click("Show quote")
  come_back_after(tab, during)
  expect dialogs(tab) == [water_question]
  tab.click("Confirm")
  expect dialogs(tab) == [start_question]
  tab.click("Keep the old start")
  expect shown(tab, ".hours") == ["From 9:00 AM, and all done by 11:45 AM (was 11:40 AM)"]
  tab.press("escape")
  expect tab.is_focused("Show quote")
}

test "a quote stays open as its visit ends, but a question goes if another tab overtakes it" {
  (first, second) = (agree_with_no_level(), open_tab("/"))
  first.click("Show quote")
  second.hide()
  come_back_after(first, 3h)
  expect dialogs(first) == ["Your quote"]
  tap(first, ["Close", "Show quote"])
  expect dialogs(first) == [start_question]
  second.show()
  tap(second, each<List<Text>>(["Now", "Start over"], ["Add a dog"]))
  expect dialogs(first) == []
}

test "typing yesterday's time again moves the start to today" {
  tab = agree_with_no_level()
  come_back_after(tab, 23h)
  expect shown(tab, ".start-date") == ["Mar 1, 2027"]
  enter(tab, "Start", "09:00")
  tab.click("Start over")
  expect shown(tab, ".start-date") == [] and tab.value("Start") == "09:00"
}

// Biscuit's bath took 57 L, and was over at 9:45.
test "going ahead with a start that has passed puts the visit under way, less the baths so far" {
  tab = open_tab("/")
  come_back_at(tab, 10, 0)
  enter(tab, "Start", "09:00")
  enter(tab, "Liters left", "100")
  agree(tab)
  expect shown(tab, ".current") == ["Mochi: remove a few mats until 10:04 AM"]
  expect tab.value("Liters left") == "43" and totals(tab) == ["$301", "11:40 AM", "38 L"]
}
