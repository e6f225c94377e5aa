import json
import test_tabs { BrowserTab, css, open_tab, role }
import ../briefs { Brief }
import ../catalog { Class }
import ../change { changed }
import ../deal { Deal, opening_deal }
import ../helpers { section }
import ../proposal { Proposal }
import ../wishes { Wishes }
import ./page_helpers { block, cost, figures, is_blocked, reload_with, seats, start_from }

with test_tabs

test "the opening deal's figures" {
  tab = open_tab("/")
  expect figures(tab) == ["158", "88%", "$431,950", "16 days"]

  // The reused parts are 4 recliners, 42 triples, 3 lavatories, 2 hot galleys and 2 wardrobes.
  expect tab.texts(css(".figures .note"))[..3]
    == ["Was 151, limit 186", "15 of 60 units stay put", "Reuses $1,327,800 of parts"]
  expect tab.count(css(".notice")) == 0
}

test "a layout above the limit has no quote until its remedy is taken" {
  tab = open_tab("/")
  start_from(tab, "Low-cost shuttle")
  tab.type("Aft bay, right", "Empty")
  expect seats(tab) == "192" and figures(tab)[2..] == ["No quote", "No quote"]
  expect tab.texts(css(".problem p"))
    == ["Can't be quoted. 192 seats are fitted, 6 over the Halcyon 200's limit of 186."]

  tab.click("Give Economy 31 rows")
  expect seats(tab) == "186" and cost(tab).starts_with("$")
  expect tab.count(css(".problem")) == 0
}

test "only an aircraft that needs no work is said to fly as it is" {
  tab = open_tab("/")
  expect tab.texts(css(".figures .note"))[3] == "From arrival to sign-off"
  start_from(tab, "The cabin as returned")
  expect tab.texts(css(".figures .note"))[3] == "It can fly as it is"
}

test "a row that doesn't fit is named" {
  tab = open_tab("/")
  tab.click("More Economy rows")
  expect tab.texts(css(".problem p")) == ["Can't be quoted. There's no room for 1 row of Economy."]
  tab.click("Give Economy 21 rows")
  expect cost(tab) == "$431,950"
}

test "a cabin with no classes says so" {
  tab = open_tab("/")
  for class in ["Business", "Premium", "Economy"] { tab.click("Remove {class}") }
  expect figures(tab) == ["0", "11%", "No quote", "No quote"]
  tab.click("Offer Economy")
  expect seats(tab) == "{10 * 6}"
  tab.click("Fill the cabin")
  expect seats(tab) == "{(11 + 1 + 16) * 6}"
}

test "too few lavatories is a warning, and doesn't stop the quote" {
  tab = open_tab("/")
  tab.type("Aft bay, left", "Wardrobe")
  expect tab.texts(css(".strain"))
    == ["There's lavatory capacity for only 130 of the 158 passengers."]
  tab.type("Aft bay, right", "Wardrobe")
  tab.type("Nose bay, left", "Empty")
  expect tab.texts(css(".strain")) == ["There's no lavatory on board."]
  expect cost(tab).starts_with("$")
}

test "the bars are in proportion to their figures" {
  tab = open_tab("/")
  for (bar, part, share) in [
    ("seat", 1, 158), ("seat", 2, 28), ("reuse", 1, 15), ("reuse", 2, 38), ("reuse", 3, 7),
  ] {
    expect tab.attribute(css(".{bar}-bar :nth-child({part})"), "style") == "flex-grow: {share};"
  }
}

// The proofs end at the Proposal, so this follows it onto the screen.
test "a saved deal shows its own figures, and a price only if it has a quote" {
  shuttle = Deal { customer: "", airframe: :zest, wishes: Brief.low_cost.wishes() }
  tab = open_tab("/")
  for deal in [
    Deal { ..shuttle, aligns_rows: true },
    changed(copy shuttle, :fixture(:aft, :right, none)),
    changed(changed(copy shuttle, :fixture(:aft, :right, none)), :rows(:economy, 40)),
    Deal { customer: "", airframe: :aurelia, wishes: Brief.boutique.wishes(), new_covers: true },
  ] {
    reload_with(tab, "deal", json.encode(deal))
    proposal = Proposal(deal)
    expect figures(tab) == [
      "{proposal.refit.after.usable_seats()}",
      "{proposal.refit.percent_reused()}%",
      proposal.quote.map(it => dollars(it.total())) else "No quote",
      proposal.quote.map(it => "{it.days()} days") else "No quote",
    ]
    expect tab.count(css(".plan-proposed .seat")) == proposal.refit.after.usable_seats()
    expect tab.count(css(".problem")) == proposal.problems.size
    expect tab.is_disabled("Print proposal") == (proposal.quote is none)
  }
}

// No class has room for its rows, and there's no galley or lavatory, which makes six notices.
fn open_with_many_notices(width: Int, height: Int) -> BrowserTab {
  sections = [
    (Class.first, section(:condor, 82, 14)),
    (Class.business, section(:albatross, 60, 3)),
    (Class.premium, section(:heron, 46, 3)),
    (Class.economy, section(:plover, 38, 10)),
  ]
  tab = open_tab("/")
  tab.resize(width, height)
  reload_with(tab, "deal", json.encode(Deal { ..opening_deal, wishes: Wishes(sections, []) }))
  expect tab.count(css(".notice")) == 6
  tab
}

test "on a phone, the map and the notices leave room for the wishes between them" {
  tab = open_with_many_notices(390, 700)
  tab.scroll_by(css("html"), 0.0, 500.0)
  (map, notices) = (tab.bounding_box(css(".map")), tab.bounding_box(css(".notices")))
  expect notices.y - (map.y + map.height) >= tab.bounding_boxes(css(".class-card"))[0].height
}

test "in any window, the notices cover at most a third of it, and the last remedy can be taken" {
  (width, height) = each((320, 568), (390, 700), (844, 390), (1280, 600))
  tab = open_with_many_notices(width, height)
  expect tab.bounding_box(css(".notices")).height <= F64(height) / 3.0
  tab.click("Do without Economy")
  expect tab.count(css(".notice")) == 5
}

test "198 fitted seats have no quote when they're blocked, and the remedy is the same" {
  tab = open_tab("/")
  start_from(tab, "Low-cost shuttle")
  for side in ["left", "right"] { tab.type("Aft bay, {side}", "Empty") }
  block(tab, "Economy")
  expect seats(tab) == "132" and figures(tab)[2..] == ["No quote", "No quote"]
  expect tab.texts(css(".problem p"))
    == ["Can't be quoted. 198 seats are fitted, 12 over the Halcyon 200's limit of 186."]
  expect tab.attribute(css(".seat-bar :first-child"), "data-tone") == "removed"
  tab.click(role(:tab, "Work list"))
  expect tab.is_disabled("Download all") and tab.is_disabled("Print proposal")

  tab.click("Give Economy 31 rows")
  expect is_blocked(tab, "Economy")
  expect seats(tab) == "124" and figures(tab)[2..] == ["$1,071,470", "19 days"]
  expect tab.attribute(css(".seat-bar :first-child"), "data-tone") == "bought"
}
