import test_tabs { BrowserTab, css, open_blank_tab, role }

pub const meridian = "MSN 1412, from Meridian Airways"
pub const zest = "MSN 1587, from Zest Air"
pub const aurelia = "MSN 1730, from Aurelia Atlantic"
pub const nose_galley = "Nose bay right, station 0"
pub const nose_lavatory = "Nose bay left, station 0"

pub fn open_on_phone() -> BrowserTab {
  tab = open_blank_tab()
  tab.add_touch_screen()
  tab.resize(390, 800)
  tab.visit("/")
  tab
}

pub fn choose(tab: BrowserTab, aircraft: Str) { tab.type("Returned aircraft", aircraft) }

pub fn start_from(tab: BrowserTab, brief: Str) {
  tab.click("Start from")
  tab.click(brief)
}

pub fn load_survey(tab: BrowserTab, bytes: [u8]) {
  tab.add_file("survey.csv", "text/csv", bytes)
  tab.type(css("input[type=file]"), "survey.csv")
}

// Ticks or unticks a returned unit, such as "Row 1 left, station 124".
pub fn mark(tab: BrowserTab, place: Str) {
  tab.click(role(:tab, "Condition"))
  tab.click("Worn out: {place}")
}

// Ticks or unticks a class's box.
pub fn block(tab: BrowserTab, class: Str) { tab.click("Block middle seats in {class}") }

pub fn is_blocked(tab: BrowserTab, class: Str) -> Bool {
  tab.is_checked("Block middle seats in {class}")
}

pub fn figures(tab: BrowserTab) -> List<Text> { tab.texts(css(".figure")) }

pub fn seats(tab: BrowserTab) -> Text { figures(tab)[0] }

pub fn cost(tab: BrowserTab) -> Text { figures(tab)[2] }

// The seat units that are kept, moved, removed and bought.
pub fn tallies(tab: BrowserTab) -> List<Int> {
  tab.texts(css(".legend b")).filter_map(it => it.to_int())
}

// The rows of the table that's inside `selector`, with a bar between the cells.
pub fn table_rows(tab: BrowserTab, selector: Str) -> List<Text> {
  cells = tab.texts(css("{selector} tbody tr > *"))
  width = tab.count(css("{selector} thead th"))
  List.filled_by(cells.size / width, row => cells[row * width..(row + 1) * width].join(" | "))
}

// The cells under one heading of the table that's inside `selector`.
pub fn table_column(tab: BrowserTab, selector: Str, heading: Str) -> List<Text> {
  at = tab.texts(css("{selector} thead th")).find(heading) else panic("no column is {heading}")
  tab.texts(css("{selector} tbody tr > :nth-child({at + 1})"))
}

// Shows the shortlist, and reads one of its columns.
pub fn shortlisted(tab: BrowserTab, heading: Str) -> List<Text> {
  tab.click(role(:tab, "Shortlist"))
  table_column(tab, ".shortlist", heading)
}

// Makes a layout of 198 seats, which is 12 over the limit.
pub fn overfill(tab: BrowserTab) {
  choose(tab, zest)
  start_from(tab, "Low-cost shuttle")
  for side in ["left", "right"] { tab.type("Aft bay, {side}", "Empty") }
  expect seats(tab) == "198"
}

pub fn saved_text(tab: BrowserTab, key: Str) -> Text {
  tab.stored(:local, key) else panic("nothing was saved")
}

pub fn reload_with(tab: BrowserTab, key: Str, text: Str) {
  tab.store(:local, key, text)
  tab.reload()
}

// Changes the last `good` that's saved under this key, and reloads.
pub fn spoil(tab: BrowserTab, key: Str, good: Str, bad: Str) {
  parts = saved_text(tab, key).split_text(good).list()
  expect parts.size > 1
  reload_with(tab, key, parts[..parts.size - 1].join(good) + bad + parts[parts.size - 1])
}

// What the page has said about saved data that it couldn't read.
pub fn warnings(tab: BrowserTab) -> List<Text> {
  tab.texts(css(".toast[data-kind=warning]")).map(it => it.replace(" ×", ""))
}
