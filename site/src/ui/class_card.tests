import test_tabs { BrowserTab, css, open_tab }
import ./page_helpers {
  block, figures, is_blocked, seats, start_from, table_column, table_rows, tallies,
}

with test_tabs

// The seats, the cost and the days.
fn totals(tab: BrowserTab) -> List<Text> { [seats(tab)] + figures(tab)[2..] }

test "only a class of triples can have its middle seats blocked, and none starts so" {
  tab = open_tab("/")
  expect tab.texts(css(".class-card:has(.blocking) h3")) == ["Premium", "Economy"]
  expect tab.texts(css(".blocking")) == ["Block middle seats", "Block middle seats"]
  expect not is_blocked(tab, "Premium") and not is_blocked(tab, "Economy")
}

test "blocking a class changes its seats everywhere, and no work" {
  tab = open_tab("/")
  block(tab, "Premium")
  expect tab.texts(css(".seat-count")) == ["8 seats", "16 seats", "126 seats"]
  expect tab.texts(css(".class-card .rows")) == ["2", "4", "21"]
  expect tab.texts(css(".plan-proposed .band")) == ["Business 8", "Premium 16", "Economy 126"]
  expect tab.texts(css(".caption"))
    == ["Returned Meridian Airways · 151 seats", "Proposed Northlight Air · 150 seats"]
  expect table_column(tab, ".seating", "Change") == ["−8", "+16", "−9", "−1"]
  expect table_rows(tab, ".seating")[3] == "Total |  | 151 | 150 | −1"
  expect tallies(tab) == [10, 36, 7, 8] and totals(tab) == ["150", "$431,950", "16 days"]
  tab.click("Classes")
  expect tab.texts(css(".legend b")) == ["0", "8", "16", "126"]
}

test "each tick or untick is one step of Undo" {
  tab = open_tab("/")
  for _ in 0..2 { block(tab, "Premium") }
  expect seats(tab) == "158"
  tab.click("Undo")
  expect seats(tab) == "150" and is_blocked(tab, "Premium")
  tab.click("Undo")
  expect seats(tab) == "158" and not is_blocked(tab, "Premium") and tab.is_disabled("Undo")
}

test "another triple stays blocked, and a double clears the box" {
  tab = open_tab("/")
  tab.type("Business seat", "Linnet standard, 3+3")
  expect tab.value("Business pitch") == "36" and totals(tab) == ["162", "$452,970", "17 days"]
  block(tab, "Business")
  expect tab.texts(css(".seat-count"))[0] == "8 seats"
  expect totals(tab) == ["158", "$452,970", "17 days"]

  tab.type("Business seat", "Plover comfort, 3+3")
  expect is_blocked(tab, "Business") and totals(tab)[..2] == ["158", "$509,670"]

  tab.type("Business seat", "Heron recliner, 2+2")
  tab.type("Business seat", "Linnet standard, 3+3")
  expect not is_blocked(tab, "Business") and seats(tab) == "162"
}

test "blocking the cabin as returned is free, and leaves the returned cabin's count alone" {
  tab = open_tab("/")
  start_from(tab, "The cabin as returned")
  block(tab, "Economy")
  expect tab.texts(css(".plan-proposed .band")) == ["Business 16", "Economy 90"]
  expect tab.texts(css(".plan-returned .band")) == ["Business 16", "Economy 135"]
  expect tab.is_visible("Was 151, limit 186")
  expect tallies(tab) == [53, 0, 0, 0] and totals(tab) == ["106", "$0", "0 days"]

  tab.click("New covers in the airline's colors")
  expect table_rows(tab, ".cost")[0] == "New seat covers | 151 at $380 | $57,380"
  expect totals(tab) == ["106", "$91,490", "5 days"]
}

test "a blocked seat needs no lavatory" {
  tab = open_tab("/")
  start_from(tab, "The cabin as returned")
  tab.type("Tail bay, left", "Empty")
  expect tab.texts(css(".notice"))
    == ["There's lavatory capacity for only 130 of the 151 passengers."]
  expect totals(tab) == ["151", "$85,400", "6 days"]
  block(tab, "Economy")
  expect tab.count(css(".notice")) == 0 and totals(tab) == ["106", "$85,400", "6 days"]
}
