import json
import test_tabs { BrowserTab, css, open_tab, role, wait }
import ../aircraft { Side }
import ../briefs { Brief }
import ../change { changed }
import ../deal { Deal, opening_deal }
import ../shortlist { Shortlist }
import ./page_helpers {
  block, cost, is_blocked, mark, nose_galley, nose_lavatory, reload_with, saved_text, shortlisted,
  spoil, start_from, table_rows, warnings,
}

with test_tabs

fn open_with_two_options() -> BrowserTab {
  tab = open_tab("/")
  tab.click("Add to shortlist")
  tab.click("Line rows up with the old ones")
  tab.click("Add to shortlist")
  tab.reload()
  tab.click(role(:tab, "Shortlist"))
  tab
}

fn numbers(tab: BrowserTab) -> List<Text> { shortlisted(tab, "Option") }

test "each option has its own figures, and can be opened again" {
  tab = open_with_two_options()
  same =
    "MSN 1412 for Northlight Air | 8 Business at 38 in, 24 Premium at 35 in, 126 Economy at 30 in"
  expect table_rows(tab, ".shortlist") == [
    "1 | {same} | 158 | $431,950 | 16 | 0 | Open",
    "2 | {same}, rows lined up | 158 | $396,390 | 12 | 0 | Open",
  ]

  tab.click("Open option 1")
  expect cost(tab) == "$431,950"
  tab.click("Undo")
  expect cost(tab) == "$396,390"
}

test "each option keeps its own marks, and counts them" {
  tab = open_with_two_options()
  mark(tab, "Row 1 left, station 124")
  mark(tab, nose_lavatory)
  tab.click("Add to shortlist")
  mark(tab, "Row 1 left, station 124")
  expect shortlisted(tab, "Worn out") == ["0", "0", "2"]
}

test "each option keeps its own blocking, says so, and prints it once it's opened" {
  tab = open_tab("/")
  tab.click("Add to shortlist")
  block(tab, "Premium")
  tab.click("Add to shortlist")
  start_from(tab, "Low-cost shuttle")
  tab.reload()
  tab.click(role(:tab, "Shortlist"))
  (ahead, behind) = ("MSN 1412 for Northlight Air | 8 Business at 38 in", "126 Economy at 30 in")
  expect table_rows(tab, ".shortlist") == [
    "1 | {ahead}, 24 Premium at 35 in, {behind} | 158 | $431,950 | 16 | 0 | Open",
    "2 | {ahead}, 16 Premium at 35 in (middle seats blocked), {behind} | 150 | $431,950 | 16 | 0 | Open",
  ]

  tab.click("Open option 2")
  expect is_blocked(tab, "Premium")
  tab.set_printing(true)
  expect tab.count(css(".plan-proposed .blocked")) == 8 and tab.is_visible("Blocked seat")
  expect tab.is_visible("4 rows of Plover comfort at 35 in (middle seats blocked)")
}

test "a deal can't be listed twice, or without a quote" {
  tab = open_with_two_options()
  expect tab.is_disabled("On the shortlist")
  tab.click("More Economy rows")
  expect tab.is_disabled("Add to shortlist")
}

test "a removed option can be put back, unless it has been added again" {
  tab = open_with_two_options()
  tab.click("Remove option 1")
  expect numbers(tab) == ["2"]
  tab.click("Put back")
  expect numbers(tab) == ["1", "2"]

  tab.click("Remove option 2")
  tab.click("Add to shortlist")
  tab.click("Put back")
  expect numbers(tab) == ["1", "3"]
}

test "two tabs that change the shortlist together lose no option" {
  (first, second) = (open_with_two_options(), open_tab("/"))
  second.click(role(:tab, "Shortlist"))
  first.click("Remove option 1")
  second.click("Fewer Economy rows")
  second.click("Add to shortlist")
  first.click("Put back")
  second.click("Remove option 2")
  wait(1s)
  expect numbers(first) == ["1", "3"] and numbers(second) == ["1", "3"]
}

test "a saved option that's over the passenger limit has no price" {
  var list = Shortlist()
  list.add(changed(changed(opening_deal, :start_from(:low_cost)), :fixture(:aft, :right, none)))
  tab = open_with_saved(json.encode(list))
  expect table_rows(tab, ".shortlist")
    == ["1 | MSN 1412 for Northlight Air | 192 Economy at 28 in | 192 | No quote |  | 0 | Open"]
}

fn open_with_saved(text: Str) -> BrowserTab {
  tab = open_tab("/")
  reload_with(tab, "shortlist", text)
  tab.click(role(:tab, "Shortlist"))
  tab
}

test "an option that was shortlisted with 198 fitted seats, blocked, is listed with no price" {
  var deal = changed(opening_deal, :start_from(:low_cost))
  for side in Side.all { deal = changed(deal, :fixture(:aft, side, none)) }
  var list = Shortlist()
  list.add(changed(deal, :block_middle(:economy, true)))
  tab = open_with_saved(json.encode(list))
  expect warnings(tab).is_empty()
    and table_rows(tab, ".shortlist") == [
      "1 | MSN 1412 for Northlight Air | 132 Economy at 28 in (middle seats blocked) | 132 | No quote |  | 0 | Open",
    ]
}

// Opens the page on a saved list whose options have these numbers. They're for Airline 0, 1, and so
// on.
fn open_with_numbers(saved_numbers: [Int], last_number: Int) -> BrowserTab {
  entries = List.filled_by(saved_numbers.size, i => Entry {
    number: saved_numbers[i],
    deal: changed(opening_deal, :customer("Airline {i}")),
  })

  open_with_saved("\{\"entries\":{json.encode(entries)},\"last_number\":{last_number}}")
}

fn airlines(tab: BrowserTab) -> List<Text> {
  shortlisted(tab, "Deal").map(it => it.replace("MSN 1412 for ", ""))
}

test "two options that were saved with one number are removed one at a time" {
  tab = open_with_numbers([1, 1], 1)
  tab.click(css(".shortlist tbody tr:first-child .icon"))
  expect airlines(tab) == ["Airline 1"]
}

test "however a saved list is numbered, each option shows, and is removed by itself" {
  tab = open_with_numbers([each(1, 2), each(1, 2)], last_number: each(0, 1, 2))
  tab.click("Add to shortlist")
  expected: List<Text> = ["Airline 0", "Airline 1", "Northlight Air"]
  for removed in 0..expected.size {
    expect airlines(tab) == expected[removed..]
    tab.click(css(".shortlist tbody tr:first-child .icon"))
  }
}

test "a long list comes in pages, whose size can be changed and changed back" {
  tab = open_with_numbers(List.filled_by(26, i => i + 1), last_number: 26)
  tab.click("Next page")
  expect numbers(tab) == ["26"]
  for (size, shown) in [("50", 26), ("10", 10)] {
    tab.type("Rows per page", size)
    expect numbers(tab).size == shown
  }
}

// The second of three options has an impossible pitch.
fn list_with_damage() -> Text {
  shuttle = Deal { ..opening_deal, airframe: :zest, wishes: Brief.low_cost.wishes() }
  options = [
    json.encode(Entry { number: 1, deal: opening_deal }),
    json.encode(Entry { number: 2, deal: opening_deal }).replace(`"pitch":30`, `"pitch":99`),
    json.encode(Entry { number: 3, deal: shuttle }),
  ]

  "\{\"entries\":[{options.join(",")}],\"last_number\":3}"
}

test "a damaged option hides no other, and the numbers go on from where they were" {
  tab = open_with_saved(list_with_damage())
  expect numbers(tab) == ["1", "3"]
  expect shortlisted(tab, "Cost") == ["$431,950", "$143,200"]

  tab.click("Fewer Economy rows")
  tab.click("Add to shortlist")
  tab.reload()
  expect numbers(tab) == ["1", "3", "4"]
}

test "the page says how many options couldn't be read, until the list is next saved" {
  tab = open_with_saved(list_with_damage())
  expect warnings(tab) == ["1 option couldn't be read from the saved shortlist."]

  text = list_with_damage().replace("zest", "dodo")
  reload_with(tab, "shortlist", text)
  expect warnings(tab) == ["2 options couldn't be read from the saved shortlist."]

  tab.click("Fewer Economy rows")
  tab.click("Add to shortlist")
  tab.reload()
  expect warnings(tab).is_empty() and tab.stored(:local, "shortlist.replaced") == text
}

test "a shortlist that can't be read at all starts afresh, and the page says so" {
  tab = open_with_saved(each(`{"entries":[`, `{"entries":7}`, `{"last_number":2}`, ""))
  expect warnings(tab) == ["The saved shortlist couldn't be read, so it has started afresh."]
  tab.click("Add to shortlist")
  expect numbers(tab) == ["1"]
}

// The second option, which is also the deal, has a mark and a blocked class.
fn open_with_marked_options() -> BrowserTab {
  tab = open_tab("/")
  mark(tab, nose_galley)
  tab.click("Add to shortlist")
  block(tab, "Premium")
  tab.click("Add to shortlist")
  tab
}

test "a shortlist with a byte-order mark ahead of it isn't JSON, and can't be read" {
  tab = open_with_two_options()
  reload_with(tab, "shortlist", "\u{feff}" + saved_text(tab, "shortlist"))
  expect warnings(tab) == ["The saved shortlist couldn't be read, so it has started afresh."]
}

test "a shortlist whose options are under another name can't be read" {
  tab = open_with_marked_options()
  spoil(tab, "shortlist", `"entries"`, `"entrie"`)
  expect warnings(tab) == ["The saved shortlist couldn't be read, so it has started afresh."]
}

test "an unknown field, or a mark where no unit stands, damages just its deal or option" {
  set_time_limit(120s)
  (good, bad) = each((`"worn"`, `"wrn"`), (`"blocked"`, `"blockd"`), (`"station":0`, `"station":1`))
  tab = open_with_marked_options()
  if each(true, false) {
    spoil(tab, "deal", good, bad)
    expect warnings(tab)
      == ["The saved deal couldn't be read, so the page has started with its first deal."]
    expect numbers(tab) == ["1", "2"]
  } else {
    spoil(tab, "shortlist", good, bad)
    expect warnings(tab) == ["1 option couldn't be read from the saved shortlist."]
    expect numbers(tab) == ["1"]
    expect shortlisted(tab, "Cost") == ["$643,650"]
  }
}

fn open_with_three_options() -> BrowserTab {
  tab = open_with_two_options()
  tab.click("New covers in the airline's colors")
  tab.click("Add to shortlist")
  tab
}

test "a misspelled counter loses no option, and the numbers go on from the highest" {
  tab = open_with_three_options()
  spoil(tab, "shortlist", `"last_number"`, `"last_numbr"`)
  expect shortlisted(tab, "Cost") == ["$431,950", "$396,390", "$472,550"]
  expect warnings(tab).is_empty()

  block(tab, "Premium")
  tab.click("Add to shortlist")
  expect numbers(tab) == ["1", "2", "3", "4"]
  expect shortlisted(tab, "Seats")[3] == "150" and shortlisted(tab, "Cost")[3] == "$472,550"
}

test "a repeated number gives way to one that's above a damaged option's" {
  tab = open_with_three_options()
  spoil(tab, "shortlist", `"number":2`, `"number":1`)
  spoil(tab, "shortlist", `"new_covers":true`, `"new_cover":true`)
  expect warnings(tab) == ["1 option couldn't be read from the saved shortlist."]
  expect numbers(tab) == ["1", "4"] and shortlisted(tab, "Cost") == ["$431,950", "$396,390"]
  tab.click("Add to shortlist")
  expect numbers(tab) == ["1", "4", "5"]
}
