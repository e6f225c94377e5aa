import json
import test_tabs { BoundingBox, BrowserTab, css, open_blank_tab, open_tab, role, wait }
import ./deal { opening_deal }
import ./helpers { full_deal, with_unknown_names }
import ./ui/page_helpers { block, figures, is_blocked, overfill, warnings }

with test_tabs

fn seats(tab: BrowserTab) -> Text { tab.texts(css(".figure"))[0] }

// Drags the slider, which runs from 29 to 36, through these pitches, and doesn't let go.
fn slide_pitch(tab: BrowserTab, pitches: [Int]) {
  tab.resize(1440, 1000)
  box = tab.bounding_box("Economy pitch")
  for i, pitch in pitches {
    tab.point_at("Economy pitch", box.width * F64(pitch - 29) / 7.0, box.height / 2.0)
    if i == 0 { tab.pointer_down() }
  }
}

test "the page names the aircraft and its limit" {
  tab = open_tab("/")
  expect tab.texts(css(".top p")) == ["Halcyon 200 · up to 186 passengers"]
}

test "a change can be undone and redone, by button or by key" {
  tab = open_tab("/")
  expect tab.is_disabled("Undo") and tab.is_disabled("Redo")
  tab.click("Fewer Economy rows")
  tab.click("Fewer Economy rows")
  tab.click("Undo")
  expect seats(tab) == "152"
  tab.press("ctrl+z")
  expect seats(tab) == "158" and tab.is_disabled("Undo")
  tab.click("Redo")
  tab.press("ctrl+shift+z")
  expect seats(tab) == "146" and tab.is_disabled("Redo")
}

test "each drag of a slider is one step, even if it's interrupted" {
  tab = open_tab("/")
  slide_pitch(tab, [31, 32])
  tab.pointer_up()
  slide_pitch(tab, [33, 34])
  tab.press_in("Remove Premium", "enter")
  tab.pointer_up()

  for pitch in ["34", "32", "30"] {
    tab.click("Undo")
    expect tab.value("Economy pitch") == pitch
  }

  expect tab.is_disabled("Undo")
}

test "a drag that ends where it began isn't a step" {
  tab = open_tab("/")
  slide_pitch(tab, [31, 30])
  tab.pointer_up()
  expect tab.is_disabled("Undo")
}

test "typing that's still under way is undone by itself, and leaves nothing to redo" {
  tab = open_tab("/")
  tab.click("Fewer Economy rows")
  tab.type("Next airline", "Fjord Air")
  tab.click("Undo")
  expect tab.value("Next airline") == "Northlight Air" and seats(tab) == "152"
  tab.type("Next airline", "Kite Air")
  expect tab.is_disabled("Redo")
}

test "undo in the middle of a drag undoes just the drag, and redo there does nothing" {
  tab = open_tab("/")
  tab.click("Remove Premium")
  slide_pitch(tab, [31, 32])
  tab.press("ctrl+z")
  tab.pointer_up()
  expect tab.texts(css(".pitch")) == ["38 in", "30 in"]

  slide_pitch(tab, [33, 34])
  tab.press("ctrl+shift+z")
  tab.pointer_up()
  expect tab.texts(css(".pitch")) == ["38 in", "34 in"]
}

fn open_on_phone() -> BrowserTab {
  tab = open_blank_tab()
  tab.add_touch_screen()
  tab.resize(390, 800)
  tab.visit("/")
  tab
}

// Where a pitch is on a class's slider.
fn pitch_point(tab: BrowserTab, class: Str, pitch: Int) -> (F64, F64) {
  (least, most) = if class == "Economy" { (29, 36) } else { (32, 38) }
  box = tab.bounding_box("{class} pitch")
  (box.width * (F64(pitch - least) + 0.1) / (F64(most - least) + 0.2), box.height / 2.0)
}

// Drags Premium's or Economy's slider through these pitches, and doesn't lift the finger.
fn touch_pitch(tab: BrowserTab, class: Str, pitches: [Int]) {
  for i, pitch in pitches {
    (x, y) = pitch_point(tab, class, pitch)
    if i == 0 {
      tab.finger_down("{class} pitch", x, y)
    } else {
      tab.finger_move("{class} pitch", x, y)
    }
  }
}

test "by touch, a name and the pitch that's dragged straight after it are two steps" {
  tab = open_on_phone()
  tab.type("Next airline", "Kestrel Air")
  touch_pitch(tab, "Economy", [30, 34])
  tab.finger_up()
  expect seats(tab) == "140" and figures(tab)[2] == "$430,850"
  tab.tap("Undo")
  expect tab.value("Economy pitch") == "30" and seats(tab) == "158"
  expect tab.value("Next airline") == "Kestrel Air"
  tab.tap("Undo")
  expect tab.value("Next airline") == "Northlight Air" and tab.is_disabled("Undo")
}

type Hand = mouse | keys | touch

fn press_with(hand: Hand, tab: BrowserTab, control: Str) {
  match hand {
    :mouse => tab.click(control)
    :keys => tab.press_in(control, "space")
    :touch => tab.tap(control)
  }
}

// Raises or lowers a pitch. A drag passes through another on the way.
fn move_pitch_with(hand: Hand, tab: BrowserTab, class: Str) {
  pitch = tab.value("{class} pitch").to_int() else panic("it isn't a number")
  step = if pitch < 34 { 1 } else { -1 }
  path = [pitch, pitch + step, pitch + 2 * step]
  match hand {
    :keys => tab.press_in("{class} pitch", if step > 0 { "right" } else { "left" })
    :touch => {
      touch_pitch(tab, class, path)
      tab.finger_up()
    }
    :mouse => {
      for i, stop in path {
        (x, y) = pitch_point(tab, class, stop)
        tab.point_at("{class} pitch", x, y)
        if i == 0 { tab.pointer_down() }
      }

      tab.pointer_up()
    }
  }
}

test "whichever control follows which, by mouse, keys or touch, one Undo takes back one change" {
  set_time_limit(180s)
  hand = each(Hand.mouse, :keys, :touch)
  tab = open_on_phone()
  tab.store(:local, "deal", json.encode(opening_deal))

  // The name, two sliders and a switch each follow each other, and all but the name themselves.
  var earlier = List<Text?>()
  for i, control in "NENPNSEEPESPPSSN".bytes {
    earlier.push(tab.stored(:local, "deal"))
    match control {
      'N' => tab.type("Next airline", "Air {i}")
      'E' => move_pitch_with(hand, tab, "Economy")
      'P' => move_pitch_with(hand, tab, "Premium")
      else => press_with(hand, tab, "New covers in the airline's colors")
    }

    expect tab.stored(:local, "deal") != earlier[i]
  }

  for deal in reverse earlier {
    press_with(hand, tab, "Undo")
    expect tab.stored(:local, "deal") == deal
  }
}

test "a drag is one step if the name loses the focus during it" {
  tab = open_on_phone()
  tab.type("Next airline", "Kestrel Air")
  touch_pitch(tab, "Economy", [30, 32])
  tab.press("tab")
  (x, y) = pitch_point(tab, "Economy", 34)
  tab.finger_move("Economy pitch", x, y)
  tab.finger_up()
  expect tab.value("Economy pitch") == "34"
  tab.tap("Undo")
  expect tab.value("Economy pitch") == "30" and tab.value("Next airline") == "Kestrel Air"
}

test "a touch that's cut short, or becomes a scroll, isn't one step with the next" {
  tab = open_on_phone()
  if each(true, false) {
    touch_pitch(tab, "Economy", [30, 32])
    tab.cancel_touch()
  } else {
    (x, y) = pitch_point(tab, "Economy", 32)
    tab.finger_down("Economy pitch", x, y)
    tab.finger_move("Economy pitch", x, y - 100.0)
    tab.finger_up()
  }

  touch_pitch(tab, "Economy", [32, 34])
  tab.finger_up()
  tab.tap("Undo")
  expect tab.value("Economy pitch") == "32"
}

test "a choice that changes nothing isn't a step" {
  tab = open_tab("/")
  tab.click("Start from")
  tab.click("Three-class network")
  expect tab.is_disabled("Undo")
}

test "the deal outlasts a reload" {
  tab = open_tab("/")
  tab.type("Next airline", "Fjord Air")
  tab.type("Middle bay, left", "Lavatory")
  tab.reload()
  expect tab.value("Next airline") == "Fjord Air" and seats(tab) == "155"
}

test "a deal and an option that were saved before there were surveys open as they did" {
  saved = `{"customer":"Fjord Air","airframe":"zest","wishes":{"sections":[["economy",`
    + `{"model":"swift","pitch":28,"rows":31}]],"fixtures":[[["nose","left"],"lavatory"],`
    + `[["nose","right"],"snack_galley"],[["aft","left"],"lavatory"],[["aft","right"],"lavatory"],`
    + `[["tail","right"],"snack_galley"]],"fills_cabin":true},"aligns_rows":false,"new_covers":false}`
  tab = open_blank_tab()
  tab.store(:local, "deal", saved)
  tab.store(
    :local,
    "shortlist",
    "\{\"entries\":[\{\"number\":1,\"deal\":{saved}}],\"last_number\":1}",
  )
  tab.visit("/")
  expect tab.texts(css(".figure")) == ["186", "100%", "$143,200", "10 days"]
  expect tab.is_disabled("On the shortlist") and warnings(tab).is_empty()
}

test "a surveyed deal and option that were saved before there was blocking have none" {
  saved =
    `{"customer":"Fjord Air","airframe":{"surveyed":{"serial":"MSN 2044","airline":"Kestrel Air",`
      + `"units":[{"station":82,"side":"left","kind":{"seats":["linnet","economy"]}}]}},"worn":[],`
      + `"wishes":{"sections":[["economy",{"model":"linnet","pitch":30,"rows":1}]],"fixtures":[],`
      + `"fills_cabin":false},"aligns_rows":false,"new_covers":false}`
  tab = open_blank_tab()
  tab.store(:local, "deal", saved)
  tab.store(:local, "shortlist", "\{\"entries\":[\{\"number\":1,\"deal\":{saved}}]}")
  tab.visit("/")
  expect seats(tab) == "6" and tab.is_visible("Was 3, limit 186") and not is_blocked(tab, "Economy")
  expect tab.is_disabled("On the shortlist") and warnings(tab).is_empty()
}

test "blocking outlasts a reload, but a saved deal that blocks a double is damaged" {
  tab = open_tab("/")
  block(tab, "Premium")
  tab.reload()
  expect seats(tab) == "150" and is_blocked(tab, "Premium")

  text = tab.stored(:local, "deal") else panic("nothing was saved")
  tab.store(:local, "deal", text.replace(`"blocked":["premium"]`, `"blocked":["business"]`))
  tab.reload()
  expect seats(tab) == "158" and warnings(tab).size == 1
}

test "undo can't erase another tab's work" {
  (first, second) = (open_tab("/"), open_tab("/"))
  first.click("Fewer Economy rows")
  wait(1s)
  second.click("Fewer Economy rows")
  wait(1s)
  expect seats(first) == "146" and first.is_disabled("Undo")
}

test "undo can't erase work that another tab does in the middle of some typing" {
  (first, second) = (open_tab("/"), open_tab("/"))
  first.type("Next airline", "Fjord Air")
  wait(1s)
  second.click("Fewer Economy rows")
  wait(1s)
  expect seats(first) == "152" and first.is_disabled("Undo")
}

// A tab that's frozen, or that Back returns to, isn't told what another saved meanwhile.
fn miss_a_renaming(tab: BrowserTab) {
  text = tab.stored(:local, "deal") else panic("nothing was saved")
  tab.hide()
  tab.store(:local, "deal", text.replace("Northlight Air", "Fjord Air"), is_heard: false)
  tab.show()
}

test "a change doesn't erase work that this tab didn't hear of" {
  tab = open_tab("/")
  tab.click("Fewer Economy rows")
  miss_a_renaming(tab)
  tab.click("Remove Premium")
  tab.reload()
  expect tab.value("Next airline") == "Fjord Air" and tab.is_visible("Add Premium")
}

test "whatever a tab does after missing some work, undoing it all leaves that work" {
  tab = open_tab("/")
  tab.click("Add to shortlist")
  for step in ["Fewer Economy rows", "Fewer Economy rows", "Undo"] { tab.click(step) }
  tab.click(role(:tab, "Shortlist"))
  miss_a_renaming(tab)
  match each("Remove Premium", "Economy pitch", "Open option 1", "Undo", "Redo") {
    "Economy pitch" => tab.type("Economy pitch", "33")
    button => tab.click(button)
  }

  while tab.is_enabled("Undo") { tab.click("Undo") }
  tab.reload()
  expect tab.value("Next airline") == "Fjord Air" and seats(tab) == "152"
}

test "a saved deal with an impossible pitch gives way to the opening one" {
  tab = open_tab("/")
  tab.click("Fewer Economy rows")
  text = tab.stored(:local, "deal") else panic("nothing was saved")
  tab.store(:local, "deal", text.replace(`"pitch":30`, `"pitch":3`))
  tab.reload()
  expect seats(tab) == "158"
}

test "a saved deal that can't be read is reported, until that's dismissed" {
  tab = open_blank_tab()
  tab.store(:local, "deal", `{"customer":`)
  tab.visit("/")
  expect tab.texts(css(".figure")) == ["158", "88%", "$431,950", "16 days"]
  wait(10m)
  expect warnings(tab)
    == ["The saved deal couldn't be read, so the page has started with its first deal."]
  tab.click("Dismiss")
  tab.click("Fewer Economy rows")
  wait(1s)
  expect warnings(tab).is_empty()
}

test "a saved deal with an unknown name anywhere in it is reported" {
  set_time_limit(120s)
  text = json.encode(full_deal())
  tab = open_blank_tab()
  for saved in [text] + with_unknown_names(text) {
    tab.store(:local, "deal", saved)
    tab.visit("/")
    expect warnings(tab).size == if saved == text { 0 } else { 1 }
  }
}

test "nothing is reported on a first visit, or when all that's saved can be read" {
  tab = open_tab("/")
  expect warnings(tab).is_empty()
  tab.click("Fewer Economy rows")
  tab.click("Add to shortlist")
  tab.reload()
  expect warnings(tab).is_empty()
}

test "the page still works when nothing can be saved" {
  tab = open_tab("/")
  tab.set_storage_full(true)
  tab.click("Fewer Economy rows")
  expect seats(tab) == "152"
  tab.click("Fewer Economy rows")
  expect seats(tab) == "146"
  tab.click("Undo")
  expect seats(tab) == "152"
}

test "the printout is the proposal, whichever tab was showing" {
  tab = open_tab("/")
  tab.click("Work list")
  tab.click("Print proposal")
  expect not tab.is_visible("Cabin refit proposal for Northlight Air")
  tab.set_printing(true)
  expect tab.is_visible("Cabin refit proposal for Northlight Air")
  expect tab.is_visible("Back in service after 16 days") and not tab.is_visible("Economy pitch")
}

test "the printout has the whole map, even if it was zoomed in" {
  tab = open_tab("/")
  tab.click("Zoom in")
  tab.press_in(css(".zoomable-frame"), "right")
  expect not tab.is_disabled("Zoom out")
  tab.click("Print proposal")
  tab.set_printing(true)
  (frame, drawing) = (tab.bounding_box(css(".map")), tab.bounding_box(css(".map svg[role=img]")))
  expect frame.x <= drawing.x and drawing.x + drawing.width <= frame.x + frame.width
}

test "the browser's own Print doesn't put another airline's price in the proposal" {
  tab = open_tab("/")
  tab.click("Add to shortlist")
  tab.type("Next airline", "Fjord Air")
  tab.click("Fewer Economy rows")
  tab.click(role(:tab, "Shortlist"))
  expect tab.is_visible("MSN 1412 for Northlight Air")
  tab.set_printing(true)
  expect tab.is_visible("Cabin refit proposal for Fjord Air")
  expect not tab.is_visible("MSN 1412 for Northlight Air")
}

// The printout's words, and where its two aircraft are drawn.
fn printout(tab: BrowserTab) -> (Text, List<BoundingBox>) {
  tab.set_printing(true)
  printed = (tab.screen(), tab.bounding_boxes(css(".hull")))
  tab.set_printing(false)
  printed
}

test "the browser's own Print gives the same sheet, whatever was being looked at" {
  tab = open_tab("/")
  tab.click("Add to shortlist")
  plain = printout(tab)
  tab.click(
    each(
      role(:tab, "Condition"),
      role(:tab, "Ways to save"),
      role(:tab, "Work list"),
      role(:tab, "Shortlist"),
      "Zoom in",
    )
  )
  expect printout(tab) == plain
}

test "what couldn't be read is never printed" {
  tab = open_tab("/")
  plain = printout(tab)
  tab.store(:local, "deal", `{"customer":`)
  tab.store(:local, "shortlist", each(`{"entries":`, `{"entries":[{"number":1}]}`))
  tab.reload()
  expect warnings(tab).size == 2
  expect printout(tab) == plain
}

type FakePrinter {}

FakePrinter is Printer {
  fn print(self) {}
}

test "Print proposal asks the browser to print, once for each click" with Printer = FakePrinter {} {
  tab = open_tab("/")
  expect Printer.print.calls.size == 0
  for clicks in 1..=2 {
    tab.click("Print proposal")
    wait(1s)
    expect Printer.print.calls.size == clicks
  }
}

test "the browser isn't asked to print 198 seats" with Printer = FakePrinter {} {
  tab = open_tab("/")
  overfill(tab)
  expect tab.is_disabled("Print proposal") and Printer.print.calls.size == 0
}

test "there's no proposal to print without a quote" {
  tab = open_tab("/")
  tab.click("More Economy rows")
  expect tab.is_disabled("Print proposal")
}

test "a phone shows the map before the wishes, and a tap traces a unit" {
  tab = open_on_phone()
  expect tab.bounding_box(css(".map")).y < tab.bounding_box(css(".wishes")).y
  expect not tab.overflows_horizontally(css("html"))
  tab.tap(css(".plan-proposed .unit[transform='translate(0 11)']"))
  expect tab.texts(css(".story")) == ["Lavatory stays, as Nose bay left, station 0."]
}

test "the keyboard can find out what pitch is, and where an exit passage ends" {
  tab = open_tab("/")
  expect tab.is_visible("Pitch is the distance from one row to the next.")
  tab.press_in(role(:tab, "Work list"), "enter")
  expect tab.is_visible("Overwing exit 1: stations 464 to 484 stay clear")
}

test "every tip is on a control that takes the focus, or is written out in the work list" {
  tab = open_tab("/")
  tab.click(role(:tab, "Work list"))
  expect tab.count(css("[data-tip]:not(button, input, select)")) == 0

  // Each passage is drawn in both cabins.
  expect tab.count(css(".map title, .map [title]")) == 2 * tab.count(css(".passages li"))
}

test "random use never panics" {
  set_time_limit(120s)
  open_tab("/").run_random_steps(60)
}
