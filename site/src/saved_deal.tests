// The deal in the browser's storage: reloads, older saves and damage.
import json
import test_tabs { css, open_blank_tab, open_tab, wait }
import ./helpers { full_deal, with_unknown_names }
import ./ui/page_helpers { block, figures, is_blocked, seats, spoil, warnings }

with test_tabs

test "the deal outlasts a reload" {
  tab = open_tab("/")
  tab.type("Next airline", "Fjord Air")
  tab.type("Middle bay, left", "Lavatory")
  tab.reload()
  expect tab.value("Next airline") == "Fjord Air" and seats(tab) == "155"
}

test "a deal and an option that were saved before there were surveys open as they did" {
  saved = `{"customer":"Fjord Air","airframe":"zest","wishes":{"sections":[["economy",`
    + `{"model":"swift","pitch":28,"rows":31}]],"fixtures":[[["nose","left"],"lavatory"],`
    + `[["nose","right"],"snack_galley"],[["aft","left"],"lavatory"],[["aft","right"],"lavatory"],`
    + `[["tail","right"],"snack_galley"]],"fills_cabin":true},"aligns_rows":false,"new_covers":false}`
  tab = open_blank_tab()
  tab.store(:local, "deal", saved)
  tab.store(
    :local,
    "shortlist",
    "\{\"entries\":[\{\"number\":1,\"deal\":{saved}}],\"last_number\":1}",
  )
  tab.visit("/")
  expect figures(tab) == ["186", "100%", "$143,200", "10 days"]
  expect tab.is_disabled("On the shortlist") and warnings(tab).is_empty()
}

test "a surveyed deal and option that were saved before there was blocking have none" {
  saved =
    `{"customer":"Fjord Air","airframe":{"surveyed":{"serial":"MSN 2044","airline":"Kestrel Air",`
      + `"units":[{"station":82,"side":"left","kind":{"seats":["linnet","economy"]}}]}},"worn":[],`
      + `"wishes":{"sections":[["economy",{"model":"linnet","pitch":30,"rows":1}]],"fixtures":[],`
      + `"fills_cabin":false},"aligns_rows":false,"new_covers":false}`
  tab = open_blank_tab()
  tab.store(:local, "deal", saved)
  tab.store(:local, "shortlist", "\{\"entries\":[\{\"number\":1,\"deal\":{saved}}]}")
  tab.visit("/")
  expect seats(tab) == "6" and tab.is_visible("Was 3, limit 186") and not is_blocked(tab, "Economy")
  expect tab.is_disabled("On the shortlist") and warnings(tab).is_empty()
}

test "blocking outlasts a reload, but a saved deal that blocks a double is damaged" {
  tab = open_tab("/")
  block(tab, "Premium")
  tab.reload()
  expect seats(tab) == "150" and is_blocked(tab, "Premium")

  spoil(tab, "deal", `"blocked":["premium"]`, `"blocked":["business"]`)
  expect seats(tab) == "158" and warnings(tab).size == 1
}

test "a saved deal with an impossible pitch gives way to the opening one" {
  tab = open_tab("/")
  tab.click("Fewer Economy rows")
  spoil(tab, "deal", `"pitch":30`, `"pitch":3`)
  expect seats(tab) == "158"
}

test "a saved deal that can't be read is reported, until that's dismissed" {
  tab = open_blank_tab()
  tab.store(:local, "deal", `{"customer":`)
  tab.visit("/")
  expect figures(tab) == ["158", "88%", "$431,950", "16 days"]
  wait(10m)
  expect warnings(tab)
    == ["The saved deal couldn't be read, so the page has started with its first deal."]
  tab.click("Dismiss")
  tab.click("Fewer Economy rows")
  wait(1s)
  expect warnings(tab).is_empty()
}

test "a saved deal with an unknown name anywhere in it is reported" {
  set_time_limit(480s)
  text = json.encode(full_deal())
  tab = open_blank_tab()
  for saved in [text] + with_unknown_names(text) {
    tab.store(:local, "deal", saved)
    tab.visit("/")
    expect warnings(tab).size == if saved == text { 0 } else { 1 }
  }
}

test "nothing is reported on a first visit, or when all that's saved can be read" {
  tab = open_tab("/")
  expect warnings(tab).is_empty()
  tab.click("Fewer Economy rows")
  tab.click("Add to shortlist")
  tab.reload()
  expect warnings(tab).is_empty()
}

test "the page still works when nothing can be saved" {
  tab = open_tab("/")
  tab.set_storage_full(true)
  tab.click("Fewer Economy rows")
  expect seats(tab) == "152"
  tab.click("Fewer Economy rows")
  expect seats(tab) == "146"
  tab.click("Undo")
  expect seats(tab) == "152"
}
