import test_tabs { css, open_tab, role, wait }
import ./page_helpers {
  figures, mark, nose_galley, nose_lavatory, overfill, seats, start_from, table_rows,
}

with test_tabs

test "the work is listed from the nose to the tail, and can be searched" {
  tab = open_tab("/")
  tab.click(role(:tab, "Work list"))
  expect table_rows(tab, ".work-list")[2..4] == [
    "3 | Kept | Wardrobe | Forward bay left, station 76 | Forward bay left, station 76 |  | sound",
    "4 | Bought | Snack galley |  | Forward bay right, station 76 |  | ",
  ]
  expect table_rows(tab, ".work-list")[8]
    == "9 | Removed | Heron recliner | Row 3 left, station 200 |  |  | sound"
  expect tab.attribute(css(".work-list tbody tr:nth-child(4) .swatch"), "data-tone") == "bought"

  tab.type(css("input[type=search]"), "across")
  wait(1s)
  expect table_rows(tab, ".work-list") == [
    "67 | Moved | Lavatory | Tail bay left, station 1092 | Aft bay right, station 1016 | 76 in forward and across the aisle | sound",
    "68 | Moved | Wardrobe | Forward bay right, station 76 | Tail bay left, station 1092 | 1016 in aft and across the aisle | sound",
  ]
}

test "the download has a line for each old unit and each bought one" {
  tab = open_tab("/")
  tab.click(role(:tab, "Work list"))
  tab.click("Download all")
  lines = tab.downloads()[0].text().lines().map(line => Text(line))
  expect lines[9] == `9,Removed,Heron recliner,"Row 3 left, station 200",,,sound`
  counts =
    ["Kept", "Moved", "Removed", "Bought"].map(word => lines.count(line => line.contains(word)))
  expect counts == [15, 38, 7, 9]
}

test "the list and its download say which units are worn out" {
  tab = open_tab("/")
  mark(tab, "Row 1 left, station 124")
  tab.click(role(:tab, "Work list"))
  expect table_rows(tab, ".work-list")[4..6] == [
    "5 | Removed | Heron recliner | Row 1 left, station 124 |  |  | worn out",
    "6 | Moved | Heron recliner | Row 3 left, station 200 | Row 1 left, station 124 | 76 in forward | sound",
  ]

  tab.click("Download all")
  lines = tab.downloads()[0].text().lines().map(line => Text(line))
  expect lines[0] == "No.,Outcome,Part,From,To,Travel,Condition"
  expect lines.filter(it => it.contains("worn out"))
    == [`5,Removed,Heron recliner,"Row 1 left, station 124",,,worn out`]
}

test "a unit that's replaced where it stood is removed first, and the left side comes first" {
  tab = open_tab("/")
  start_from(tab, "The cabin as returned")
  for place in [nose_galley, nose_lavatory] { mark(tab, place) }
  expect figures(tab)[2..] == ["$322,400", "10 days"]
  tab.click(role(:tab, "Work list"))
  tab.click("Download all")
  expect tab.downloads()[0].text().lines()[1..6] == [
    `1,Removed,Lavatory,"Nose bay left, station 0",,,worn out`,
    `2,Bought,Lavatory,,"Nose bay left, station 0",,`,
    `3,Removed,Hot galley,"Nose bay right, station 0",,,worn out`,
    `4,Bought,Hot galley,,"Nose bay right, station 0",,`,
    `5,Kept,Wardrobe,"Forward bay left, station 76","Forward bay left, station 76",,sound`,
  ]
}

test "a list that's over the passenger limit can be read, but not downloaded until that's mended" {
  tab = open_tab("/")
  overfill(tab)
  tab.click(role(:tab, "Work list"))
  expect table_rows(tab, ".work-list").size == 25 and tab.is_disabled("Download all")
  expect tab.texts(css(".download p")) == [
    "There's no download without a quote. 198 seats are fitted, 12 over the Halcyon 200's limit of 186.",
  ]

  tab.click("Give Economy 31 rows")
  expect seats(tab) == "186" and tab.count(css(".download p")) == 0
  tab.click("Download all")
  expect tab.downloads().size == 1
  file = tab.downloads()[0].text()
  expect file.contains("Row 31 left") and not file.contains("Row 32 left")
}

test "whatever stops the quote stops the download, and is written beside it" {
  tab = open_tab("/")
  tab.click(role(:tab, "Work list"))
  reasons = match each("no room", "no seats", "two reasons") {
    "no room" => {
      tab.click("More Economy rows")
      "There's no room for 1 row of Economy."
    }
    "no seats" => {
      for class in ["Business", "Premium", "Economy"] { tab.click("Remove {class}") }
      "This cabin has no seats."
    }
    else => {
      overfill(tab)
      tab.click("More Economy rows")
      "There's no room for 1 row of Economy. 198 seats are fitted, 12 over the Halcyon 200's limit of 186."
    }
  }

  expect tab.is_disabled("Download all")
  expect tab.texts(css(".download p")) == ["There's no download without a quote. {reasons}"]
}
