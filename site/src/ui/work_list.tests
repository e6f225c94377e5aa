import test_tabs { css, open_tab, role, wait }
import ./page_helpers { table_rows }

with test_tabs

test "the work is listed from the nose to the tail, and can be searched" {
  tab = open_tab("/")
  tab.click(role(:tab, "Work list"))
  expect table_rows(tab, ".work-list")[2..4] == [
    "3 | Kept | Wardrobe | Forward bay left, station 76 | Forward bay left, station 76 | ",
    "4 | Bought | Snack galley |  | Forward bay right, station 76 | ",
  ]
  expect table_rows(tab, ".work-list")[8]
    == "9 | Removed | Heron recliner | Row 3 left, station 200 |  | "
  expect tab.attribute(css(".work-list tbody tr:nth-child(4) .swatch"), "data-tone") == "bought"

  tab.type(css("input[type=search]"), "across")
  wait(1s)
  expect table_rows(tab, ".work-list") == [
    "67 | Moved | Lavatory | Tail bay left, station 1092 | Aft bay right, station 1016 | 76 in forward and across the aisle",
    "68 | Moved | Wardrobe | Forward bay right, station 76 | Tail bay left, station 1092 | 1016 in aft and across the aisle",
  ]
}

test "the download has a line for each old unit and each bought one" {
  tab = open_tab("/")
  tab.click(role(:tab, "Work list"))
  tab.click("Download all")
  lines = tab.downloads()[0].text().lines().map(line => Text(line))
  expect lines[9] == `9,Removed,Heron recliner,"Row 3 left, station 200",,`
  counts =
    ["Kept", "Moved", "Removed", "Bought"].map(word => lines.count(line => line.contains(word)))
  expect counts == [15, 38, 7, 9]
}
