import test_tabs { BrowserTab, css, open_tab }

// Opens the page on its three example dogs, with the visit starting at 9:00.
//
//            prep  bath  dryer  finish  water  price
//   Biscuit    16    28     39      19   57 L   $115
//   Mochi      27    14     28      31   26 L   $124
//   Pickle     15     8     16       2   12 L    $47
pub fn open_at_nine() -> BrowserTab {
  tab = open_tab("/")
  enter(tab, "Start", "09:00")
  tab
}

pub fn enter(tab: BrowserTab, field: Str, text: Str) {
  tab.type(field, text)
  tab.press("enter")
}

// Browsers differ in which kind of space they put before AM and PM.
pub fn shown(tab: BrowserTab, selector: Str) -> List<Text> {
  tab.texts(css(selector)).map(text => text.replace("\u{202f}", " "))
}

// Returns the price, the time that the visit ends, and the water.
pub fn totals(tab: BrowserTab) -> List<Text> { shown(tab, ".totals .figure") }

pub fn pick(tab: BrowserTab, pet: Str) { tab.click(css(".tab-name", text: pet)) }

pub fn tap(tab: BrowserTab, buttons: [Str]) {
  for button in buttons { tab.click(button) }
}

// Returns the heading of each dialog that's open.
pub fn dialogs(tab: BrowserTab) -> List<Text> { shown(tab, "dialog h2") }

pub const water_question = "How many liters are left?"
