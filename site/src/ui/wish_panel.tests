import test_tabs { BrowserTab, css, open_tab }
import ../change { changed }
import ../deal { Deal, opening_deal }
import ../fleet { built_in }
import ../helpers { choice_of, kestrel_file }
import ../survey_file { survey_file }
import ./page_helpers {
  block, choose, cost, figures, load_survey, mark, nose_lavatory, seats, start_from, tallies, zest,
}

with test_tabs

fn bands(tab: BrowserTab) -> List<Text> { tab.texts(css(".plan-proposed .band")) }

test "each class shows its pitch, rows and seats" {
  tab = open_tab("/")
  expect tab.texts(css(".pitch")) == ["38 in", "35 in", "30 in"]
  expect tab.texts(css(".class-card .rows")) == ["2", "4", "21"]
  expect tab.texts(css(".seat-count")) == ["8 seats", "24 seats", "126 seats"]
}

test "a wider pitch or a deeper seat redraws the map with fewer rows" {
  tab = open_tab("/")
  tab.type("Economy seat", "Plover comfort, 3+3")
  expect tab.value("Economy pitch") == "32"
  expect bands(tab)[2] == "Economy {(4 + 1 + 15) * 6}"
  tab.type("Economy pitch", "38")
  expect bands(tab)[2] == "Economy {(3 + 1 + 13) * 6}"
}

test "stepping the rows of the filling class starts from the rows that it has" {
  tab = open_tab("/")
  tab.click("Fewer Economy rows")
  expect bands(tab)[2] == "Economy 120" and not tab.is_checked("Fill the cabin")
  tab.click("Fill the cabin")
  expect bands(tab)[2] == "Economy 126"
}

test "classes can be added and removed, and stay in order" {
  tab = open_tab("/")
  tab.click("Add First")
  expect tab.is_disabled("Fewer First rows")
  tab.click("More First rows")
  tab.click("Remove Premium")
  expect bands(tab) == ["First 4", "Business 8", "Economy 126"]
}

test "removing the class that fills the cabin leaves the others their rows, and can be undone" {
  tab = open_tab("/")
  tab.click("Remove Economy")
  expect tab.texts(css(".class-card .rows")) == ["2", "4"] and not tab.is_checked("Fill the cabin")
  expect seats(tab) == "32" and figures(tab)[2..] == ["$411,090", "14 days"]

  tab.click("Undo")
  expect figures(tab) == ["158", "88%", "$431,950", "16 days"]
  expect tab.is_checked("Fill the cabin") and tab.is_disabled("Undo")
}

test "removing any other class leaves the filling class filling" {
  tab = open_tab("/")
  tab.click("Remove Premium")
  expect tab.texts(css(".class-card .rows")) == ["2", "26"] and tab.is_checked("Fill the cabin")
}

test "a lavatory takes seats away, and an emptied bay gives them back" {
  tab = open_tab("/")
  tab.type("Middle bay, left", "Lavatory")
  expect bands(tab)[2] == "Economy 123"
  expect tab.count(css(".plan-proposed .unit[transform='translate(424 11)']")) == 1
  tab.type("Middle bay, left", "Empty")
  expect bands(tab)[2] == "Economy 126"
}

test "a deal can start from a brief, or from the aircraft's own cabin" {
  tab = open_tab("/")
  choose(tab, zest)
  tab.type("Next airline", " ")
  start_from(tab, "The cabin as returned")
  expect tab.texts(css(".caption"))
    == ["Returned Zest Air · 180 seats", "Proposed the next airline · 180 seats"]

  start_from(tab, "Boutique, all beds")
  expect bands(tab) == ["First 8", "Business 32"]
}

test "lining rows up keeps more of them, with the same seats" {
  tab = open_tab("/")
  tab.click("Line rows up with the old ones")

  // Two more rows stay ahead of the wing. Behind it, 12 spare inches let 12 rows slide by one each.
  expect tab.texts(css(".legend li"))[1..3] == ["Kept {10 + 4 + 24}", "Moved 8"]
  expect bands(tab) == ["Business 8", "Premium 24", "Economy 126"]
  expect tab.is_visible("21 rows of Linnet standard at 30 in or more")
}

test "rows can be stepped down to 1, and up to 40" {
  tab = open_tab("/")
  for _ in 21..40 { tab.click("More Economy rows") }
  tab.click("Fewer Business rows")
  expect bands(tab)[0] == "B 4" and tab.is_disabled("Fewer Business rows")
  expect tab.texts(css(".class-card .rows")) == ["1", "4", "40"]
  expect tab.is_disabled("More Economy rows")
}

const mismatch = "The returned cabin couldn't be matched exactly. The map shows what differs."

fn start_from_survey(tab: BrowserTab, text: Str) {
  load_survey(tab, text)
  start_from(tab, "The cabin as returned")
}

test "a unit that's an inch behind its neighbor doesn't add a row or tighten the pitch" {
  tab = open_tab("/")
  start_from_survey(tab, survey_file(opening_deal).replace("275,right", "276,right"))
  expect tab.texts(css(".class-card .rows")) == ["4", "23"]
  expect tab.texts(css(".pitch")) == ["38 in", "31 in"]
  expect seats(tab) == "151" and figures(tab)[2..] == ["$63,270", "5 days"]
  expect tallies(tab) == [52, 1, 0, 0] and tab.is_visible(mismatch)
}

test "an unmatched cabin is still called so when it's blocked, reloaded or lined up, but not on paper" {
  tab = open_tab("/")
  start_from_survey(tab, survey_file(opening_deal).replace("275,right", "276,right"))
  block(tab, "Economy")
  expect seats(tab) == "106" and figures(tab)[2..] == ["$63,270", "5 days"]
  expect tab.is_visible(mismatch)
  tab.reload()
  expect tab.is_visible(mismatch)
  tab.click("Line rows up with the old ones")
  expect tab.is_visible(mismatch)
  tab.set_printing(true)
  expect not tab.is_visible(mismatch)
}

test "the page says when even rows can't match a survey" {
  var text = survey_file(changed(opening_deal, choice_of(:zest)))
  text = text.lines().filter(it => not it.starts_with("431,")).join("\n")
  for station in 83..=402 by 29 { text = text.replace("\n{station},", "\n{station + 12},") }
  tab = open_tab("/")
  start_from_survey(tab, text)
  expect tab.texts(css(".class-card .rows")) == ["29"] and tab.texts(css(".pitch")) == ["29 in"]
  expect tallies(tab) == [32, 26, 0, 0] and figures(tab)[2..] == ["$89,520", "7 days"]
  expect tab.is_visible(mismatch)
}

test "a built-in cabin's download is matched exactly, whatever is worn out or lined up" {
  set_time_limit(120s)
  tab = open_tab("/")
  for _ in 0..2 {
    for airframe in built_in {
      start_from_survey(tab, survey_file(Deal { ..opening_deal, airframe }))
      expect cost(tab) == "$0" and not tab.is_visible(mismatch)
      start_from(tab, "Holiday charter")
      expect not tab.is_visible(mismatch)
      mark(tab, nose_lavatory)
      start_from(tab, "The cabin as returned")
      expect cost(tab) != "$0" and not tab.is_visible(mismatch)
    }

    tab.click("Line rows up with the old ones")
  }
}

test "a cabin is called unmatched for just as long as it's the one that was started from, and differs" {
  tab = open_tab("/")
  start_from_survey(tab, kestrel_file())
  for change in ["Line rows up with the old ones", "Fewer Economy rows"] {
    expect tab.is_visible(mismatch)
    tab.click(change)
    expect not tab.is_visible(mismatch)
    tab.click("Undo")
  }
}
