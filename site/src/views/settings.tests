import test_tabs { BrowserTab, css, open_tab, role, wait }
import ../helpers { enter, open_at_nine, open_in_chromium, shown, totals, type_over }

with test_tabs

test "the groomer's own prices scale by size, reach the quote and are kept" {
  tab = open_at_nine()
  tab.click("Settings")
  enter(tab, "Price of Clip nails", "20")
  expect shown(tab, ".scaled")[..3] == ["$25", "$32", "$40"]

  // This one is left without pressing Enter.
  tab.type("Call-out in dollars", "0")
  tab.click("Done")
  tab.reload()
  expect shown(tab, ".tab-price") == ["$115", "$134", "$55"] and totals(tab)[0] == "$304"
}

test "a price that isn't whole dollars is turned down" {
  tab = open_at_nine()
  tab.click("Settings")
  enter(tab, "Price of Clip nails", each("-3", "1000", "12.50", "ten", ""))
  tab.click("Done")
  expect totals(tab)[0] == "$301"
}

test "a smaller tank holds less, and a larger one doesn't fill itself" {
  tab = open_at_nine()
  tab.click("Settings")
  enter(tab, "Tank size in liters", "90")
  enter(tab, "Tank size in liters", "300")
  tab.click("Done")
  expect shown(tab, ".balance") == ["5 L short"]
  tab.click("Fill to 300 L")
  expect shown(tab, ".balance") == ["205 L to spare"]
}

test "a call-out that she has typed is kept when Escape closes the dialog" {
  tab = open_at_nine()
  tab.click("Settings")
  tab.type("Call-out in dollars", "40")
  tab.press("escape")
  expect totals(tab)[0] == "$326"
}

type WayOut = done | escape | click_outside

fn close_by(tab: BrowserTab, way: WayOut) {
  match way {
    :done => tab.click("Done")
    :escape => tab.press("escape")
    :click_outside => {
      tab.point_at(css(".settings"), -50.0, 50.0)
      tab.pointer_down()
      tab.pointer_up()
    }
  }
}

test "every kind of setting is kept, however the dialog is closed" {
  set_time_limit(120s)
  field = each("Call-out in dollars", "Tank size in liters", "Price of Brush out")
  tab = open_at_nine()
  tab.click("Settings")
  tab.type(field, "77")
  close_by(tab, each(WayOut.done, WayOut.escape, WayOut.click_outside))
  expect tab.count(css(".settings")) == 0 and tab.is_focused("Settings")
  tab.reload()
  tab.click("Settings")
  expect tab.value(field) == "77"
}

const call_out_notice = "The call-out takes whole dollars from 0 to 999, and is still $15."
const tank_notice = "The tank size takes whole liters from 1 to 999, and is still 200 L."

test "a refused call-out or tank size leaves a notice, however the dialog is closed" {
  set_time_limit(120s)
  (field, typed, notice) = each(
    ("Call-out in dollars", "17.50", call_out_notice),
    ("Tank size in liters", "75.7", tank_notice),
  )
  tab = open_at_nine()
  tab.click("Settings")
  tab.type(field, typed)
  close_by(tab, each(WayOut.done, WayOut.escape, WayOut.click_outside))
  expect tab.count(css(".settings")) == 0 and tab.is_visible(notice)
  expect totals(tab)[0] == "$301" and tab.is_visible("Fill to 200 L")
  expect not tab.screen().contains("isn't valid")
}

// Returns each field's label, with the notice that it should leave.
fn notices_by_field() -> List<(Text, Text)> {
  var all: List<(Text, Text)> = [
    ("Call-out in dollars", call_out_notice),
    ("Tank size in liters", tank_notice),
  ]
  for Row { step } in rows {
    rule = "takes whole dollars from 0 to 999, and is still ${step.dollars}."
    all.push(("Price of {step.label}", "The price of “{step.label}” {rule}"))
  }

  all
}

test "every field says what it takes and what it kept, for as long as Settings stays open" {
  set_time_limit(5m)
  typed = each("12.50", "-3", "1000", "ten", "")
  tab = open_at_nine()
  tab.click("Settings")
  expect tab.count(css(".settings input")) == notices_by_field().size
  for (field, _) in notices_by_field() { enter(tab, field, typed) }

  tab.set_frame_rate(1)
  wait(15s)
  tab.press("escape")
  for (_, notice) in notices_by_field() { expect tab.is_visible(notice) }

  expect not tab.screen().contains("isn't valid") and totals(tab)[0] == "$301"
}

test "a notice goes once she dismisses it or mends the entry, and comes back for another slip" {
  set_time_limit(120s)
  tab = open_at_nine()
  tab.click("Settings")
  enter(tab, "Call-out in dollars", "17.50")
  expect tab.is_visible(call_out_notice) and tab.value("Call-out in dollars") == "15"
  tab.click("OK")
  expect not tab.is_visible(call_out_notice)
  enter(tab, "Call-out in dollars", "17.50")
  enter(tab, "Tank size in liters", "0")
  expect tab.is_visible(call_out_notice)

  enter(tab, "Call-out in dollars", "17")
  tab.click("Done")
  expect tab.is_visible(tank_notice) and not tab.screen().contains("The call-out takes")
  expect totals(tab)[0] == "$303"
}

test "a field and its notice follow a change in another tab" {
  (first, second) = (open_at_nine(), test_tabs.open_tab("/"))
  for tab in [first, second] { tab.click("Settings") }

  enter(first, "Call-out in dollars", "17.50")
  enter(second, "Call-out in dollars", "20")
  expect first.value("Call-out in dollars") == "20"
  expect first.is_visible(call_out_notice.replace("$15", "$20"))
  expect not first.is_visible(call_out_notice)
}

test "the ends of each range are taken, and so are other scripts' digits" {
  set_time_limit(120s)
  (field, typed, kept) = each(
    ("Call-out in dollars", "999", "999"),
    ("Call-out in dollars", " ١٧ ", "17"),
    ("Price of Brush out", "0", "0"),
    ("Tank size in liters", "1", "1"),
    ("Tank size in liters", "999", "999"),
  )
  tab = open_at_nine()
  tab.click("Settings")
  enter(tab, field, typed)
  expect not tab.is_visible("OK")
  tab.reload()
  tab.click("Settings")
  expect tab.value(field) == kept
}

// If the press took the focus, the second entry's notice would push the first from under it.
test "a notice can be dismissed while another bad entry is still being typed" {
  set_time_limit(120s)
  tab = open_at_nine()
  tab.click("Settings")
  enter(tab, "Call-out in dollars", "17.50")
  tab.type("Tank size in liters", "75.7")
  tab.hover("OK")
  tab.pointer_down()
  wait(200ms)
  tab.pointer_up()
  expect not tab.is_visible(call_out_notice)
  tab.click("Done")
  expect tab.is_visible(tank_notice)
}

test "a setting takes the figure that's shown as an entry, and then follows another tab" {
  set_time_limit(120s)
  (field, figure) = each(("Call-out in dollars", "15"), ("Tank size in liters", "200"))
  (first, second) = (open_in_chromium(), open_tab("/"))
  for tab in [second, first] { tab.click("Settings") }

  for (text, notices) in [("x", 1), (figure, 0)] {
    type_over(first, field, text)
    first.press("enter")
    expect first.count(role(:button, "OK")) == notices
  }

  enter(second, field, "180")
  expect first.value(field) == "180"
  type_over(first, field, figure)
  first.press("enter")
  expect second.value(field) == figure
}
