import test_tabs { BrowserTab, css, open_tab, role }
import ./page_helpers { block, figures, mark, start_from, table_rows }

with test_tabs

test "seats are counted by class, before and after" {
  tab = open_tab("/")
  expect table_rows(tab, ".seating") == [
    "Business | 2 rows of Heron recliner at 38 in | 16 | 8 | −8",
    "Premium | 4 rows of Plover comfort at 35 in | 0 | 24 | +24",
    "Economy | 21 rows of Linnet standard at 30 in | 135 | 126 | −9",
    "Total |  | 151 | 158 | +7",
  ]
  tab.click("Remove Business")
  expect table_rows(tab, ".seating")[0] == "Business | Not offered | 16 | 0 | −16"
}

test "the cost is itemized" {
  tab = open_tab("/")
  expect table_rows(tab, ".cost") == [
    "New seat units | 8 Plover comfort ($139,200) | $139,200",
    "New fixtures | 1 Snack galley ($78,000) | $78,000",
    "Labor | 625 hours at $110 | $68,750",
    "Layout certification | Flat fee | $45,000",
    "Fixture engineering | 3 at $15,000 | $45,000",
    "Hangar | 16 days at $3,500 | $56,000",
    "Total |  | $431,950",
  ]
  tab.click("New covers in the airline's colors")
  expect table_rows(tab, ".cost")[2] == "New seat covers | 134 at $380 | $50,920"
}

test "the proposal counts what's worn out and names what's bought, on paper too" {
  tab = open_tab("/")
  expect tab.is_visible("No units are worn out.")

  mark(tab, "Row 1 left, station 124")
  tab.click(role(:tab, "Proposal"))
  expect tab.texts(css(".wear")) == ["1 unit is worn out."]
  mark(tab, "Row 2 left, station 162")
  mark(tab, "Row 3 left, station 200")
  tab.set_printing(true)
  expect tab.is_visible("3 units are worn out.")
  expect table_rows(tab, ".cost")[..2] == [
    "New seat units | 1 Heron recliner ($31,000), 8 Plover comfort ($139,200) | $170,200",
    "New fixtures | 1 Snack galley ($78,000) | $78,000",
  ]
}

fn busy_days(tab: BrowserTab, stage: Str) -> List<Int> {
  List
    .filled_by(20, i => i + 1)
    .filter(day => tab.count(css("[data-stage={stage}] .busy:nth-child({day})")) == 1)
}

test "the phases follow one another" {
  tab = open_tab("/")
  expect tab.texts(css(".dates")) == ["Day 1", "Days 2–5", "Days 6–9", "Days 10–12", "Days 13–16"]
  expect busy_days(tab, "seats") == [10, 11, 12]
  expect tab.is_visible("Back in service after 16 days")
}

test "a layout that can't be quoted shows no price anywhere" {
  tab = open_tab("/")
  start_from(tab, "Low-cost shuttle")
  expect tab.screen().contains("$")
  tab.type("Aft bay, right", "Empty")
  expect not tab.screen().contains("$") and tab.count(css(".phase")) == 0
}

test "the cabin as returned has nothing to pay" {
  tab = open_tab("/")
  start_from(tab, "The cabin as returned")
  expect tab.is_visible("This is the cabin as it was returned, so there's nothing to do or to pay.")
  expect figures(tab) == ["151", "100%", "$0", "0 days"]
}

test "the proposal says which class is blocked, even where that's the only change" {
  tab = open_tab("/")
  start_from(tab, "The cabin as returned")
  block(tab, "Economy")
  expect table_rows(tab, ".seating") == [
    "Business | 4 rows of Heron recliner at 38 in | 16 | 16 | 0",
    "Economy | 23 rows of Linnet standard at 31 in (middle seats blocked) | 135 | 90 | −45",
    "Total |  | 151 | 106 | −45",
  ]
  expect tab.texts(css(".sheet .empty")) == [
    "Blocked seats aside, this is the cabin as it was returned, so there's nothing to do or to pay.",
  ]
}
