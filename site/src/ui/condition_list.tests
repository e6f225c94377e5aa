import test_tabs { css, open_tab, role, wait }
import ./page_helpers { choose, cost, figures, mark, nose_lavatory, table_rows, tallies, zest }

with test_tabs

test "the returned units are listed from the nose, left first, each with its condition" {
  tab = open_tab("/")
  mark(tab, "Row 1 left, station 124")
  expect table_rows(tab, ".conditions")[3..6] == [
    "Forward bay right, station 76 | Wardrobe | sound",
    "Row 1 left, station 124 | Heron recliner | worn out",
    "Row 1 right, station 124 | Heron recliner | sound",
  ]
}

test "each mark changes the quote, and is one step of Undo" {
  tab = open_tab("/")
  mark(tab, "Row 1 left, station 124")
  expect tallies(tab) == [9, 37, 7, 8] and cost(tab) == "$432,720"
  mark(tab, "Row 2 left, station 162")
  mark(tab, "Row 3 left, station 200")
  expect tallies(tab) == [8, 37, 8, 9] and figures(tab) == ["158", "86%", "$464,490", "16 days"]

  for _ in 0..3 { tab.click("Undo") }
  expect cost(tab) == "$431,950" and tab.is_disabled("Undo")
  expect not tab.is_checked("Worn out: Row 1 left, station 124")
}

test "the keyboard marks a unit worn out and sound again, and keeps its place" {
  tab = open_tab("/")
  tab.press_in(role(:tab, "Condition"), "enter")
  box = "Worn out: Forward bay right, station 76"
  tab.press_in(box, "space")
  expect cost(tab) == "$468,950" and tab.is_focused(box)
  tab.press("space")
  expect cost(tab) == "$431,950"
}

test "a unit on the last page can be marked, and the list stays on that page" {
  tab = open_tab("/")
  tab.click(role(:tab, "Condition"))
  tab.click("Page 3")
  tab.click("Worn out: Tail bay right, station 1092")
  expect table_rows(tab, ".conditions").last()
    == "Tail bay right, station 1092 | Hot galley | worn out"
}

test "a phone shows all five tabs" {
  tab = open_tab("/")
  tab.resize(390, 800)
  expect not tab.overflows_horizontally(css("[role=tablist]"))
}

test "the marks outlast a reload, but not the choice of an aircraft" {
  tab = open_tab("/")
  mark(tab, nose_lavatory)
  tab.reload()
  tab.click(role(:tab, "Condition"))
  expect tab.is_checked("Worn out: Nose bay left, station 0")
  choose(tab, zest)
  expect not tab.is_checked("Worn out: Nose bay left, station 0")
}

test "two tabs that mark units together lose no mark" {
  (first, second) = (open_tab("/"), open_tab("/"))
  mark(first, "Row 1 left, station 124")
  mark(second, "Row 2 left, station 162")
  mark(first, "Row 3 left, station 200")
  wait(1s)
  expect cost(first) == "$464,490" and cost(second) == "$464,490"
}
