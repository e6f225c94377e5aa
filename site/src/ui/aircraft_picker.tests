import json
import test_tabs { BrowserTab, css, open_tab, role, wait }
import ../aircraft { Station }
import ../deal { Deal, opening_deal }
import ../fleet { built_in }
import ../helpers { kestrel_file, loaded, worn_at }
import ./page_helpers {
  aurelia, block, choose, cost, figures, is_blocked, load_survey, mark, meridian, nose_galley,
  nose_lavatory, seats, shortlisted, spoil, start_from, table_rows, tallies, warnings, zest,
}

with test_tabs

const faulty = """
  Aircraft,MSN 2044,Kestrel Air,,
  Station,Side,Part,Class,Condition
  0,LEFT, lavatory
  83,left,Swift slimline,Economy,
  104,left,Swift slimline,Economy,sound
  112.5,right,Swift slimline,Economy,sound
  443,right,Swift slimline,Economy,worn out
  1000,right,Wardrobe,,sound
  600,left,Condor suite,Economy,sound
  """

fn refusal(tab: BrowserTab) -> List<Text> { tab.texts(css(".refusal li")) }

fn chosen(tab: BrowserTab) -> Text {
  tab.texts(css("aside section:first-child option:checked"))[0]
}

fn saved_deal(tab: BrowserTab) -> Deal? { json.try_decode<Deal>(try tab.stored(:local, "deal")) }

test "a downloaded survey has the marks, and loads as one step with the same figures" {
  tab = open_tab("/")
  mark(tab, "Row 1 left, station 124")
  tab.click("Download survey")
  file = tab.downloads()[0].text()
  expect file.lines()[6] == "124,left,Heron recliner,Business,worn out"

  choose(tab, aurelia)
  load_survey(tab, file)
  expect chosen(tab) == "MSN 1412, from Meridian Airways (survey)"
  expect figures(tab) == ["158", "88%", "$432,720", "16 days"]
  tab.click("Undo")
  expect chosen(tab) == aurelia
  tab.click("Redo")
  expect chosen(tab) == "MSN 1412, from Meridian Airways (survey)"
}

test "a bad survey is refused by line, changes nothing, and loads once it's mended" {
  tab = open_tab("/")
  for step in ["Fewer Economy rows", "Undo"] { tab.click(step) }
  load_survey(tab, faulty)
  expect refusal(tab) == [
    "Line 5: It overlaps the Swift slimline at station 83.",
    "Line 6: The station “112.5” isn't a whole number.",
    "Line 7: It intrudes on the exit passage of Overwing exit 1, at stations 464 to 484.",
    "Line 8: It isn't at a bay's station: 0, 76, 424, 1016, 1092.",
    "Line 9: The Condor suite isn't offered in Economy.",
  ]
  expect cost(tab) == "$431,950" and tab.is_disabled("Undo") and tab.is_enabled("Redo")

  mended = faulty.replace("104", "105").replace("112.5", "112").replace("443", "442")
  load_survey(tab, mended.replace("1000", "1016").replace("Condor suite", "Linnet standard"))
  expect refusal(tab).is_empty() and tab.is_visible("1 unit is worn out.")
  expect tab.texts(css(".caption"))[0] == "Returned Kestrel Air · 15 seats"
  expect tab.texts(css(".plan-returned .row-number")) == ["1", "2", "3", "4", "5"]
}

test "a refusal counts the lines past ten, says when there are no seats or no text, and is dismissed" {
  tab = open_tab("/")
  load_survey(tab, faulty + "\n1".repeat(7))
  expect refusal(tab)[9..] == ["Line 14: The side is missing.", "2 more lines are bad."]
  load_survey(tab, faulty.lines()[..3].join("\n"))
  expect refusal(tab) == ["It has no seats."]
  load_survey(tab, [0xff, 0xfe, 0x41])
  expect refusal(tab) == ["It couldn't be read as text. Save it as CSV, in UTF-8."]
  tab.click("Dismiss the refusal")
  expect refusal(tab).is_empty()
}

// Loads MSN 2044, lines its rows up, and marks both units of its first row.
fn quote_kestrel(tab: BrowserTab) {
  load_survey(tab, kestrel_file())
  start_from(tab, "The cabin as returned")
  tab.click("Line rows up with the old ones")
  for side in ["left", "right"] { mark(tab, "Row 1 {side}, station 88") }
}

test "the printout names a surveyed aircraft and its airline" {
  tab = open_tab("/")
  quote_kestrel(tab)
  expect tallies(tab) == [58, 0, 2, 2] and figures(tab)[2..] == ["$38,240", "5 days"]
  tab.set_printing(true)
  expect tab.is_visible("Halcyon 200, MSN 2044, returned by Kestrel Air")
}

test "each shortlisted option keeps its own survey and marks" {
  tab = open_tab("/")
  tab.click("Add to shortlist")
  for place in ["1 left, station 124", "2 left, station 162", "3 left, station 200"] {
    mark(tab, "Row {place}")
  }

  tab.click("Add to shortlist")
  quote_kestrel(tab)
  tab.click("Add to shortlist")
  choose(tab, aurelia)
  tab.reload()
  expect shortlisted(tab, "Cost") == ["$431,950", "$464,490", "$38,240"]
  expect shortlisted(tab, "Worn out") == ["0", "3", "2"]

  tab.click("Open option 3")
  expect chosen(tab) == "MSN 2044, from Kestrel Air (survey)"
    and tab.count(css(".unit:has(.cross)")) == 2
  choose(tab, meridian)
  expect tab.count(css(".unit:has(.cross)")) == 0
}

test "a saved survey that would be refused damages its deal and its option, and no other" {
  tab = open_tab("/")
  tab.click("Add to shortlist")
  quote_kestrel(tab)
  tab.click("Add to shortlist")
  tab.reload()
  expect cost(tab) == "$38,240" and warnings(tab).is_empty()

  for key in ["deal", "shortlist"] { spoil(tab, key, `"station":436`, `"station":443`) }
  expect cost(tab) == "$431,950"
  expect warnings(tab).sorted() == [
    "1 option couldn't be read from the saved shortlist.",
    "The saved deal couldn't be read, so the page has started with its first deal.",
  ]
  tab.click(role(:tab, "Shortlist"))
  expect table_rows(tab, ".shortlist").size == 1
}

// The messages that offer to put something back, the newest first.
fn drops(tab: BrowserTab) -> List<Text> { warnings(tab).map(it => it.replace(" Put back", "")) }

test "choosing an aircraft says that a mark was dropped, until it's put back" {
  tab = open_tab("/")
  for aircraft in [zest, meridian] { choose(tab, aircraft) }
  expect drops(tab).is_empty()

  mark(tab, nose_galley)
  choose(tab, zest)
  expect cost(tab) == "$1,483,860" and drops(tab) == ["MSN 1412's one mark was dropped."]
  choose(tab, meridian)
  wait(10m)
  expect cost(tab) == "$431,950" and drops(tab) == ["MSN 1412's one mark was dropped."]
  tab.click("Put back")
  expect cost(tab) == "$643,650" and drops(tab).is_empty()
}

test "a dropped survey is put back with its mark, as one step that changes nothing else" {
  tab = open_tab("/")
  mark(tab, nose_galley)
  tab.click("Download survey")
  load_survey(tab, tab.downloads()[0].text())
  choose(tab, aurelia)
  expect cost(tab) == "$899,180"
  expect drops(tab) == ["MSN 1412's survey was dropped, with its one mark."]

  block(tab, "Premium")
  tab.click("Put back")
  expect chosen(tab) == "{meridian} (survey)" and is_blocked(tab, "Premium")
  expect seats(tab) == "150" and cost(tab) == "$643,650" and drops(tab).is_empty()
  tab.click("Undo")
  expect chosen(tab) == aurelia and is_blocked(tab, "Premium")
}

test "a mark that's made again by hand leaves the message until the other is back too" {
  tab = open_tab("/")
  for place in [nose_lavatory, nose_galley] { mark(tab, place) }
  expect figures(tab)[2..] == ["$793,350", "20 days"]
  for aircraft in [zest, meridian] { choose(tab, aircraft) }
  mark(tab, nose_galley)
  expect cost(tab) == "$643,650" and drops(tab) == ["MSN 1412's 2 marks were dropped."]

  tab.click("Put back")
  expect cost(tab) == "$793,350" and drops(tab).is_empty()
  tab.click("Undo")
  expect cost(tab) == "$643,650" and drops(tab).is_empty()
}

test "loading a survey or opening an option replaces the marks without a message" {
  tab = open_tab("/")
  for button in ["Download survey", "Add to shortlist"] { tab.click(button) }
  mark(tab, nose_galley)
  expect cost(tab) == "$643,650"
  if each(true, false) {
    load_survey(tab, tab.downloads()[0].text())
  } else {
    tab.click(role(:tab, "Shortlist"))
    tab.click("Open option 1")
  }

  expect cost(tab) == "$431,950" and warnings(tab).is_empty()
  tab.click("Undo")
  expect cost(tab) == "$643,650" and saved_deal(tab) == worn_at(opening_deal, :right, [0])
}

test "loading the same survey twice is one step of Undo" {
  tab = open_tab("/")
  mark(tab, nose_galley)
  tab.click("Download survey")
  for _ in 0..2 { load_survey(tab, tab.downloads()[0].text()) }
  expect chosen(tab) == "{meridian} (survey)"
  tab.click("Undo")
  expect chosen(tab) == meridian and cost(tab) == "$643,650"
  expect tab.is_checked("Worn out: {nose_galley}")
}

test "whatever a choice of aircraft drops is reported, and comes back whole" {
  set_time_limit(120s)
  tab = open_tab("/")
  galleys: List<Station> = [0, 1092]
  others = built_in.map(airframe => Deal { ..opening_deal, airframe })
  for sound in others + [loaded(opening_deal, kestrel_file())] {
    for marks in 0..=2 {
      deal = worn_at(copy sound, :right, galleys[..marks])
      is_inspected = marks > 0 or deal.airframe is :surveyed(_)
      for other in others.filter(it => it.airframe != deal.airframe) {
        tab.store(:local, "deal", json.encode(deal))
        choose(tab, "{other.airframe.serial()}, from {other.airframe.airline()}")
        expect saved_deal(tab) == other and drops(tab).size == if is_inspected { 1 } else { 0 }
        tab.click(if is_inspected { "Put back" } else { "Undo" })
        expect saved_deal(tab) == deal and drops(tab).is_empty()
      }
    }
  }
}

test "each drop has its own message, even one that Put back makes" {
  tab = open_tab("/")
  load_survey(tab, kestrel_file())
  choose(tab, zest)
  for place in [nose_galley, nose_lavatory] { mark(tab, place) }
  choose(tab, aurelia)
  expect drops(tab) == ["MSN 1587's 2 marks were dropped.", "MSN 2044's survey was dropped."]

  mark(tab, nose_galley)
  tab.click(css(".toast:last-child button", text: "Put back"))
  expect chosen(tab) == "MSN 2044, from Kestrel Air (survey)"
  expect drops(tab) == ["MSN 1730's one mark was dropped.", "MSN 1587's 2 marks were dropped."]
}

test "putting a survey's marks back says which newer ones went, and not that the survey did" {
  tab = open_tab("/")
  load_survey(tab, kestrel_file())
  mark(tab, nose_galley)
  choose(tab, zest)
  load_survey(tab, kestrel_file())
  mark(tab, nose_lavatory)
  tab.click("Put back")
  expect saved_deal(tab) == worn_at(loaded(opening_deal, kestrel_file()), :right, [0])
  expect drops(tab) == ["MSN 2044's one mark was dropped."]
}

test "marks that this tab didn't hear of aren't dropped in silence" {
  tab = open_tab("/")
  tab.hide()
  tab.store(:local, "deal", json.encode(worn_at(opening_deal, :right, [0])), is_heard: false)
  tab.show()
  choose(tab, zest)
  tab.click("Put back")
  expect cost(tab) == "$643,650"
}

test "the message goes for good once it's dismissed, the page is reloaded or the marks are back" {
  tab = open_tab("/")
  mark(tab, nose_galley)
  tab.click("Add to shortlist")
  wait(10s)
  choose(tab, zest)
  expect drops(tab).size == 1
  match each("Dismiss", "Undo", "reload", "by hand", "an option", "another tab") {
    "reload" => tab.reload()
    "by hand" => {
      choose(tab, meridian)
      mark(tab, nose_galley)
    }
    "an option" => {
      tab.click(role(:tab, "Shortlist"))
      tab.click("Open option 1")
    }
    "another tab" => tab.store(:local, "deal", json.encode(worn_at(opening_deal, :right, [0])))
    button => tab.click(button)
  }

  wait(1s)
  expect drops(tab).is_empty()
  mark(tab, nose_galley)
  expect drops(tab).is_empty()
}

test "the message isn't printed" {
  tab = open_tab("/")
  mark(tab, nose_galley)
  choose(tab, zest)
  expect tab.screen().contains("dropped")
  tab.set_printing(true)
  expect not tab.screen().contains("dropped") and not tab.screen().contains("Put back")
}

test "a long serial leaves Put back on a phone's screen" {
  tab = open_tab("/")
  tab.resize(390, 800)
  load_survey(tab, kestrel_file().replace("MSN 2044", "M".repeat(100)))
  choose(tab, zest)
  wait(1s)
  button = tab.bounding_box("Put back")
  expect button.x + button.width <= 390.0 and button.width > button.height
}
