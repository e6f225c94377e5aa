import test_tabs { BrowserTab, css }

pub fn start_from(tab: BrowserTab, brief: Str) {
  tab.click("Start from")
  tab.click(brief)
}

// The rows of the table that's inside `selector`, with a bar between the cells.
pub fn table_rows(tab: BrowserTab, selector: Str) -> List<Text> {
  cells = tab.texts(css("{selector} tbody tr > *"))
  width = tab.count(css("{selector} thead th"))
  List.filled_by(cells.size / width, row => cells[row * width..(row + 1) * width].join(" | "))
}
