import test_tabs { css, open_tab }
import ../helpers {
  agree_on_a_full_tank, agree_with_level, come_back_at, copied_quote, enter, go_ahead, open_at_nine,
  pick, shown, tap, tickets,
}

with test_tabs

// Biscuit dries while Mochi is bathed, Mochi while Pickle is, and Pickle while Mochi is clipped.
test "the owner sees each pet's price and time" {
  tab = open_at_nine()
  tab.click("Show quote")
  expect shown(tab, ".hours") == ["From 9:00 AM, and all done by 11:40 AM"]
  expect shown(tab, ".ticket h3") == ["Biscuit", "Mochi", "Pickle"]
  expect shown(tab, ".ticket .price") == ["$115", "$124", "$47"]
  expect shown(tab, ".back strong") == ["10:44 AM", "11:38 AM", "11:40 AM"]
  expect shown(tab, ".sum p") == [
    "Call-out $15",
    "Total $301",
    "Steps that services share are charged once, which saves you $72.",
  ]
}

// Pickle's nails are clipped while Mochi dries.
test "a pet that comes back out of turn still has its own price and time" {
  tab = open_at_nine()
  tab.click("Remove Biscuit")
  pick(tab, "Pickle")
  tap(tab, ["Bath and brush", "Show quote", "Confirm"])
  expect shown(tab, ".ticket h3") == ["Pickle", "Mochi"]
  expect shown(tab, ".ticket .price") == ["$12", "$124"]
  expect shown(tab, ".back strong") == ["9:51 AM", "10:40 AM"]
}

test "a shared step is listed and charged once" {
  tab = open_at_nine()
  tab.click("Show quote")
  tab.click(css("summary", text: "Bath and brush, De-shed"))
  expect shown(tab, "details[open] .item") == [
    "Clean ears $5",
    "Brush out $12",
    "Shampoo and rinse $43",
    "Condition $14",
    "Dry in the dryer $17",
    "Rake out undercoat $24",
  ]
}

test "the copied message lists the pets in the order that they come back" {
  tab = open_at_nine()
  pick(tab, "Mochi")
  tab.click("Leave for another day")
  pick(tab, "Pickle")
  tap(tab, ["Bath and brush", "Show quote", "Confirm"])
  expect copied_quote(tab) == [
    "Your grooming quote, starting at 9:00 AM",
    "Pickle (Nail trim): $12, back inside at 9:54 AM",
    "Biscuit (Bath and brush, De-shed): $115, back inside at 10:42 AM",
    "Call-out: $15",
    "Total: $142",
  ]
}

test "there's no quote without the water, or without a pet" {
  tab = open_at_nine()
  enter(tab, "Liters left", "94")
  expect tab.is_disabled("Show quote")
  tab.click("Remove Biscuit")
  expect tab.is_enabled("Show quote")
  tap(tab, ["Remove Mochi", "Remove Pickle"])
  expect tab.is_disabled("Show quote")
}

test "an open quote is withdrawn if another tab finds the tank short, and stays closed" {
  (first, second) = (open_at_nine(), open_tab("/"))
  first.click("Show quote")
  expect first.count(css(".ticket")) == 3
  enter(second, "Liters left", "10")
  expect first.count(css(".ticket")) == 0
  second.click("I've filled the tank")
  expect first.count(css(".ticket")) == 0
}

test "the owner's printout doesn't include the run sheet" {
  tab = open_at_nine()
  tab.set_printing(true)
  expect tab.is_visible(css(".run-sheet"))
  tab.click("Show quote")
  expect not tab.is_visible(css(".run-sheet"))
}

test "all of the quote is printed, and nothing else, on wide or narrow paper" {
  tab = open_at_nine()
  tab.resize(each(500, 1100), 900)
  tab.click("Show quote")
  tab.set_printing(true)
  expect shown(tab, ".page :not(.quote, .quote *, :has(.quote))") == []
  expect shown(tab, ".ticket .price") == ["$115", "$124", "$47"]
  expect shown(tab, ".back strong") == ["10:44 AM", "11:38 AM", "11:40 AM"]
  expect shown(tab, ".total") == ["Total $301"]
}

test "until the visit is under way, a change plans all of it again, and the quote says what it was" {
  tab = agree_with_level(150)
  pick(tab, "Mochi")
  tap(tab, ["Heavy", "Show quote"])
  expect tickets(tab) == [
    "Mochi | $147 (was $124) | Back inside at 11:11 AM (was 11:38 AM)",
    "Biscuit | $115 | Back inside at 11:53 AM (was 10:44 AM)",
    "Pickle | $47 | Back inside at 11:55 AM (was 11:40 AM)",
  ]
  tap(tab, [go_ahead, "Show quote"])
  expect shown(tab, ".was") == [] and shown(tab, ".total") == ["Total $324"]
}

// The cat is dried by hand, in 34 minutes of work. Pickle's nails take 7 at the larger size.
test "the quote, its text and its printout have the old figures, and the new and dropped pets" {
  set_time_limit(120s)
  tab = agree_with_level(150)
  tap(tab, ["Remove Biscuit", "Leave for another day", "1 pet"])
  pick(tab, "Pickle")
  tap(tab, ["Bath and brush", "Medium", "Add a cat", "Settings"])
  enter(tab, "Call-out in dollars", "20")
  tap(tab, ["Done", "Show quote", css("summary", text: "Nail trim")])
  expect copied_quote(tab) == [
    "Your grooming quote, starting at 9:00 AM",
    "Pickle (Nail trim): $15 (was $47), back inside at 9:12 AM (was 11:40 AM)",
    "New: Cat 4 (Bath and brush, Dried by hand): $42, back inside at 9:46 AM",
    "Dropped: Biscuit, Mochi",
    "Call-out: $20 (was $15)",
    "Total: $77 (was $301)",
    "All done by 9:46 AM (was 11:40 AM)",
  ]
  for is_printing in [false, true] {
    tab.set_printing(is_printing)
    expect tickets(tab) == [
      "Pickle | $15 (was $47) | Back inside at 9:12 AM (was 11:40 AM)",
      "Cat 4 New | $42 | Back inside at 9:46 AM",
    ]
    expect shown(tab, ".hours, details[open] .item, .dropped, .sum .item") == [
      "From 9:00 AM, and all done by 9:46 AM (was 11:40 AM)",
      "Clip nails $15 (was $12)",
      "Dropped: Biscuit, Mochi",
      "Call-out $20 (was $15)",
      "Total $77 (was $301)",
    ]
  }
}

test "a dropped pet goes by its agreed name, and isn't new when Undo brings it back" {
  tab = agree_on_a_full_tank()
  come_back_at(tab, 10, 30)
  pick(tab, "Pickle")
  tab.type("Name", "Gherkin")
  tap(tab, ["Remove Gherkin", "Show quote"])
  expect shown(tab, ".dropped, .total") == ["Dropped: Pickle", "Total $254 (was $301)"]
  tap(tab, ["Close", "Undo", "Show quote"])
  expect tickets(tab) == [
    "Biscuit | $115 | Back inside at 10:44 AM",
    "Mochi | $124 | Back inside at 11:38 AM",
    "Gherkin | $47 | Back inside at 11:40 AM",
  ]
  expect shown(tab, ".was, .dropped, .total") == ["Total $301"]
}

test "the quote's button names the start until the visit is under way" {
  is_agreed = each(true, false)
  tab = if is_agreed { agree_with_level(150) } else { open_at_nine() }
  tab.click("Show quote")
  expect shown(tab, ".quote .primary") == ["Go ahead at 9:00 AM"]
  come_back_at(tab, 9, 1)
  expect shown(tab, ".quote .primary")
    == [if is_agreed { "Go ahead" } else { "Go ahead at 9:00 AM" }]
}
