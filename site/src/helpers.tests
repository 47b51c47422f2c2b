import test_tabs { BrowserTab, css, open_tab, wait }

// Opens the page on its three example dogs, with the visit starting at 9:00.
//
//            prep  bath  dryer  finish  water  price
//   Biscuit    16    28     39      19   57 L   $115
//   Mochi      27    14     28      31   26 L   $124
//   Pickle     15     8     16       2   12 L    $47
pub fn open_at_nine() -> BrowserTab {
  tab = open_tab("/")
  enter(tab, "Start", "09:00")
  tab
}

pub fn enter(tab: BrowserTab, field: Str, text: Str) {
  tab.type(field, text)
  tab.press("enter")
}

// Browsers differ in which kind of space they put before AM and PM.
pub fn shown(tab: BrowserTab, selector: Str) -> List<Text> {
  tab.texts(css(selector)).map(text => text.replace("\u{202f}", " "))
}

// Returns the price, the time that the visit ends, and the water.
pub fn totals(tab: BrowserTab) -> List<Text> { shown(tab, ".totals .figure") }

pub fn pick(tab: BrowserTab, pet: Str) { tab.click(css(".tab-name", text: pet)) }

pub fn tap(tab: BrowserTab, buttons: [Str]) {
  for button in buttons { tab.click(button) }
}

// Returns the heading of each dialog that's open.
pub fn dialogs(tab: BrowserTab) -> List<Text> { shown(tab, "dialog h2") }

pub const water_question = "How many liters are left?"

// A hidden page has no timers to run, which makes a long wait quick.
pub fn come_back_after(tab: BrowserTab, time: Duration) {
  tab.hide()
  wait(time)
  tab.show()
}

// Goes ahead with the example at 9:00, on the 150 L that the page assumes. The plan is:
//
//            prep   bath   dryer  dry at  finish  back
//   Biscuit   9:00   9:16   9:44   10:23   10:25  10:44
//   Mochi     9:44  10:11  10:25   10:53   11:07  11:38
//   Pickle   10:44  10:59  11:07   11:23   11:38  11:40
pub fn agree_with_no_level() -> BrowserTab {
  tab = open_tab("/")
  agree(tab)
  tab
}

// The same, once she has entered these liters.
pub fn agree_with_level(liters: Int) -> BrowserTab {
  tab = open_tab("/")
  enter(tab, "Liters left", "{liters}")
  agree(tab)
  tab
}

// The same, once she has pressed Fill to 200 L.
pub fn agree_on_a_full_tank() -> BrowserTab {
  tab = open_tab("/")
  tab.click("Fill to 200 L")
  agree(tab)
  tab
}

// Agrees the example with a level of 150 L, and waits until this time.
pub fn agreed_until(hour: Int, minute: Int) -> BrowserTab {
  tab = agree_with_level(150)
  come_back_at(tab, hour, minute)
  tab
}

pub fn agree(tab: BrowserTab) { tap(tab, ["Show quote", go_ahead]) }

pub const go_ahead = css(".quote .primary")

// Returns each ticket of the open quote, as one line.
pub fn tickets(tab: BrowserTab) -> List<Text> {
  shown(tab, ".ticket :is(h3, .price, .back)").chunks(3).map(parts => parts.join(" | "))
}

// Copies the open quote, and returns its lines.
pub fn copied_quote(tab: BrowserTab) -> List<Text> {
  tab.click("Copy as text")
  (tab.copied() else "").replace("\u{202f}", " ").lines().map(line => Text(line))
}

// Waits until this time on the day that a test begins, when it's 9:00.
pub fn come_back_at(tab: BrowserTab, hour: Int, minute: Int) {
  since_midnight = Duration.from_ms(Clock.now().ms().floor_mod(24h.ms()))
  come_back_after(tab, 1h * hour + 1m * minute - since_midnight)
}

pub fn backs(tab: BrowserTab) -> List<Text> { shown(tab, ".pet-lane .lane-end") }

// Returns what the chart says of each of the pets' stages.
pub fn bars(tab: BrowserTab) -> List<Text> {
  var labels = List<Text>()
  for pet in shown(tab, ".pet-lane .lane-name > span") {
    for stage in ["prep", "bath", "dryer", "finish"] {
      bar = css(".pet-lane .bar[aria-label^='{pet}: {stage}']")
      if tab.count(bar) == 0 { continue }
      labels.push((tab.attribute(bar, "aria-label") else "").replace("\u{202f}", " "))
    }
  }

  labels
}

// Typing a key at a time needs Chromium, which reports a time at each key, and may report nothing
// for an entry that's the same as before. Measuring the page moves a test there.
pub fn in_chromium(tab: BrowserTab) -> BrowserTab {
  expect not tab.overflows_horizontally(css("html"))
  tab
}

pub fn open_in_chromium() -> BrowserTab { in_chromium(open_tab("/")) }

pub fn press_keys(tab: BrowserTab, keys: Str) {
  for key in keys.words() { tab.press(key) }
}

// This leaves the cursor in the field.
pub fn type_over(tab: BrowserTab, field: Str, text: Str) {
  tab.press_in(field, "ctrl+a")
  if text.is_empty() { tab.press("backspace") }
  for key in text.chars {
    tab.press(if key == ' ' { "space" } else { "{key}" })
  }
}
