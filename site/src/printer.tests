import test_tabs { BoundingBox, BrowserTab, css, open_tab, role, wait }
import ./ui/page_helpers { overfill, reload_with, warnings }

with test_tabs

test "the printout is the proposal, whichever tab was showing" {
  tab = open_tab("/")
  tab.click("Work list")
  tab.click("Print proposal")
  expect not tab.is_visible("Cabin refit proposal for Northlight Air")
  tab.set_printing(true)
  expect tab.is_visible("Cabin refit proposal for Northlight Air")
  expect tab.is_visible("Back in service after 16 days") and not tab.is_visible("Economy pitch")
}

test "the printout has the whole map, even if it was zoomed in" {
  tab = open_tab("/")
  tab.click("Zoom in")
  tab.press_in(css(".zoomable-frame"), "right")
  expect not tab.is_disabled("Zoom out")
  tab.click("Print proposal")
  tab.set_printing(true)
  (frame, drawing) = (tab.bounding_box(css(".map")), tab.bounding_box(css(".map svg[role=img]")))
  expect frame.x <= drawing.x and drawing.x + drawing.width <= frame.x + frame.width
}

test "the browser's own Print doesn't put another airline's price in the proposal" {
  tab = open_tab("/")
  tab.click("Add to shortlist")
  tab.type("Next airline", "Fjord Air")
  tab.click("Fewer Economy rows")
  tab.click(role(:tab, "Shortlist"))
  expect tab.is_visible("MSN 1412 for Northlight Air")
  tab.set_printing(true)
  expect tab.is_visible("Cabin refit proposal for Fjord Air")
  expect not tab.is_visible("MSN 1412 for Northlight Air")
}

// The printout's words, and where its two aircraft are drawn.
fn printout(tab: BrowserTab) -> (Text, List<BoundingBox>) {
  tab.set_printing(true)
  printed = (tab.screen(), tab.bounding_boxes(css(".hull")))
  tab.set_printing(false)
  printed
}

test "the browser's own Print gives the same sheet, whatever was being looked at" {
  tab = open_tab("/")
  tab.click("Add to shortlist")
  plain = printout(tab)
  tab.click(
    each(
      role(:tab, "Condition"),
      role(:tab, "Ways to save"),
      role(:tab, "Work list"),
      role(:tab, "Shortlist"),
      "Zoom in",
    )
  )
  expect printout(tab) == plain
}

test "what couldn't be read is never printed" {
  tab = open_tab("/")
  plain = printout(tab)
  tab.store(:local, "deal", `{"customer":`)
  reload_with(tab, "shortlist", each(`{"entries":`, `{"entries":[{"number":1}]}`))
  expect warnings(tab).size == 2
  expect printout(tab) == plain
}

type FakePrinter {}

FakePrinter is Printer {
  fn print(self) {}
}

test "Print proposal asks the browser to print, once for each click" with Printer = FakePrinter {} {
  tab = open_tab("/")
  expect Printer.print.calls.size == 0
  for clicks in 1..=2 {
    tab.click("Print proposal")
    wait(1s)
    expect Printer.print.calls.size == clicks
  }
}

test "the browser isn't asked to print 198 seats" with Printer = FakePrinter {} {
  tab = open_tab("/")
  overfill(tab)
  expect tab.is_disabled("Print proposal") and Printer.print.calls.size == 0
}

test "there's no proposal to print without a quote" {
  tab = open_tab("/")
  tab.click("More Economy rows")
  expect tab.is_disabled("Print proposal")
}
