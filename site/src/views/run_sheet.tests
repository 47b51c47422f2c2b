import test_tabs
import ../helpers { agree_with_level, come_back_at, open_at_nine, shown, tap }

with test_tabs

test "the run sheet has each step once, and says which services share it" {
  tab = open_at_nine()
  tap(tab, ["Remove Biscuit", "Remove Mochi", "Flea bath"])
  expect shown(tab, ".run-sheet tr:has(.step-name) > *").chunks(6).map(row => row.join("|")) == [
    "9:00 AM|Pickle|Walk out to the van|3||",
    "9:03 AM|Pickle|Clip nails|5||$12",
    "9:08 AM|Pickle|Clean ears|3||$5",
    "9:11 AM|Pickle|Brush out|4||$5",
    "9:15 AM|Pickle|Flea soak|8|6|$14",
    "9:23 AM|Pickle|Shampoo and rinse Once for Bath and brush + Flea bath|8|12|$18",
    "9:31 AM|Pickle|Dry in the dryer Once for Bath and brush + Flea bath|16||$7",
    "9:47 AM|Pickle|Walk back inside|2||",
  ]
}

test "a long visit's steps are all on the one sheet" {
  tab = open_at_nine()
  for _ in 0..3 { tab.click("Add a cat") }

  expect shown(tab, ".step-name").size == 8 + 9 + 7 + 3 * 6
}

// Biscuit's first five steps end by 9:44, and Mochi's walk at 9:47.
test "the run sheet marks a step from the minute after its end, and only under way" {
  is_agreed = each(true, false)
  tab = if is_agreed { agree_with_level(150) } else { open_at_nine() }
  for (minute, over) in [(47, 5), (48, 6)] {
    come_back_at(tab, 9, minute)
    expect shown(tab, ".run-sheet .over").size == if is_agreed { over } else { 0 }
  }

  expect shown(tab, ".run-sheet tr:has(.over) .step-name").last()
    == if is_agreed { some("Walk out to the van") } else { none }
}
