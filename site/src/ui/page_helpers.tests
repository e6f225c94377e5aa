import test_tabs { BrowserTab, css, open_blank_tab, role }

pub fn open_on_phone() -> BrowserTab {
  tab = open_blank_tab()
  tab.add_touch_screen()
  tab.resize(390, 800)
  tab.visit("/")
  tab
}

pub fn start_from(tab: BrowserTab, brief: Str) {
  tab.click("Start from")
  tab.click(brief)
}

pub fn load_survey(tab: BrowserTab, bytes: [u8]) {
  tab.add_file("survey.csv", "text/csv", bytes)
  tab.type(css("input[type=file]"), "survey.csv")
}

// Ticks or unticks a returned unit, such as "Row 1 left, station 124".
pub fn mark(tab: BrowserTab, place: Str) {
  tab.click(role(:tab, "Condition"))
  tab.click("Worn out: {place}")
}

// Ticks or unticks a class's box.
pub fn block(tab: BrowserTab, class: Str) { tab.click("Block middle seats in {class}") }

pub fn is_blocked(tab: BrowserTab, class: Str) -> Bool {
  tab.is_checked("Block middle seats in {class}")
}

pub fn figures(tab: BrowserTab) -> List<Text> { tab.texts(css(".figure")) }

pub fn seats(tab: BrowserTab) -> Text { figures(tab)[0] }

// The seat units that are kept, moved, removed and bought.
pub fn tallies(tab: BrowserTab) -> List<Int> {
  tab.texts(css(".legend b")).filter_map(it => it.to_int())
}

// The rows of the table that's inside `selector`, with a bar between the cells.
pub fn table_rows(tab: BrowserTab, selector: Str) -> List<Text> {
  cells = tab.texts(css("{selector} tbody tr > *"))
  width = tab.count(css("{selector} thead th"))
  List.filled_by(cells.size / width, row => cells[row * width..(row + 1) * width].join(" | "))
}

// Makes a layout of 198 seats, which is 12 over the limit.
pub fn overfill(tab: BrowserTab) {
  tab.type("Returned aircraft", "MSN 1587, from Zest Air")
  start_from(tab, "Low-cost shuttle")
  for side in ["left", "right"] { tab.type("Aft bay, {side}", "Empty") }
  expect tab.texts(css(".figure"))[0] == "198"
}

// What the page has said about saved data that it couldn't read.
pub fn warnings(tab: BrowserTab) -> List<Text> {
  tab.texts(css(".toast[data-kind=warning]")).map(it => it.replace(" ×", ""))
}
