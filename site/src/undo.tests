// Undo and Redo on the page, by mouse, keys and touch.
import json
import test_tabs { BrowserTab, css, open_tab }
import ./deal { opening_deal }
import ./ui/page_helpers { cost, open_on_phone, seats, start_from }

with test_tabs

type Pointer = mouse | finger

// Where a pitch is on Premium's or Economy's slider.
fn pitch_point(tab: BrowserTab, class: Str, pitch: Int) -> (F64, F64) {
  (least, most) = if class == "Economy" { (29, 36) } else { (32, 38) }
  box = tab.bounding_box("{class} pitch")
  (box.width * (F64(pitch - least) + 0.1) / (F64(most - least) + 0.2), box.height / 2.0)
}

// Takes hold of the slider at the first of these pitches, drags it through the rest, and doesn't
// let go.
fn drag_pitch(tab: BrowserTab, pointer: Pointer, class: Str, pitches: [Int]) {
  slider = "{class} pitch"
  for i, pitch in pitches {
    (x, y) = pitch_point(tab, class, pitch)
    match pointer {
      :finger => if i == 0 { tab.finger_down(slider, x, y) } else { tab.finger_move(slider, x, y) }
      :mouse => {
        tab.point_at(slider, x, y)
        if i == 0 { tab.pointer_down() }
      }
    }
  }
}

fn open_on_desktop() -> BrowserTab {
  tab = open_tab("/")
  tab.resize(1440, 1000)
  tab
}

test "a change can be undone and redone, by button or by key" {
  tab = open_tab("/")
  expect tab.is_disabled("Undo") and tab.is_disabled("Redo")
  tab.click("Fewer Economy rows")
  tab.click("Fewer Economy rows")
  tab.click("Undo")
  expect seats(tab) == "152"
  tab.press("ctrl+z")
  expect seats(tab) == "158" and tab.is_disabled("Undo")
  tab.click("Redo")
  tab.press("ctrl+shift+z")
  expect seats(tab) == "146" and tab.is_disabled("Redo")
}

test "each drag of a slider is one step, even if it's interrupted" {
  tab = open_on_desktop()
  drag_pitch(tab, :mouse, "Economy", [31, 32])
  tab.pointer_up()
  drag_pitch(tab, :mouse, "Economy", [33, 34])
  tab.press_in("Remove Premium", "enter")
  tab.pointer_up()

  for pitch in ["34", "32", "30"] {
    tab.click("Undo")
    expect tab.value("Economy pitch") == pitch
  }

  expect tab.is_disabled("Undo")
}

test "a drag that ends where it began isn't a step" {
  tab = open_on_desktop()
  drag_pitch(tab, :mouse, "Economy", [31, 30])
  tab.pointer_up()
  expect tab.is_disabled("Undo")
}

test "typing that's still under way is undone by itself, and leaves nothing to redo" {
  tab = open_tab("/")
  tab.click("Fewer Economy rows")
  tab.type("Next airline", "Fjord Air")
  tab.click("Undo")
  expect tab.value("Next airline") == "Northlight Air" and seats(tab) == "152"
  tab.type("Next airline", "Kite Air")
  expect tab.is_disabled("Redo")
}

test "undo in the middle of a drag undoes just the drag, and redo there does nothing" {
  tab = open_on_desktop()
  tab.click("Remove Premium")
  drag_pitch(tab, :mouse, "Economy", [31, 32])
  tab.press("ctrl+z")
  tab.pointer_up()
  expect tab.texts(css(".pitch")) == ["38 in", "30 in"]

  drag_pitch(tab, :mouse, "Economy", [33, 34])
  tab.press("ctrl+shift+z")
  tab.pointer_up()
  expect tab.texts(css(".pitch")) == ["38 in", "34 in"]
}

test "by touch, a name and the pitch that's dragged straight after it are two steps" {
  tab = open_on_phone()
  tab.type("Next airline", "Kestrel Air")
  drag_pitch(tab, :finger, "Economy", [30, 34])
  tab.finger_up()
  expect seats(tab) == "140" and cost(tab) == "$430,850"
  tab.tap("Undo")
  expect tab.value("Economy pitch") == "30" and seats(tab) == "158"
  expect tab.value("Next airline") == "Kestrel Air"
  tab.tap("Undo")
  expect tab.value("Next airline") == "Northlight Air" and tab.is_disabled("Undo")
}

type Hand = mouse | keys | touch

fn press_with(hand: Hand, tab: BrowserTab, control: Str) {
  match hand {
    :mouse => tab.click(control)
    :keys => tab.press_in(control, "space")
    :touch => tab.tap(control)
  }
}

// Raises or lowers a pitch. A drag passes through another on the way.
fn move_pitch_with(hand: Hand, tab: BrowserTab, class: Str) {
  pitch = tab.value("{class} pitch").to_int() else panic("it isn't a number")
  step = if pitch < 34 { 1 } else { -1 }
  path = [pitch, pitch + step, pitch + 2 * step]
  match hand {
    :keys => tab.press_in("{class} pitch", if step > 0 { "right" } else { "left" })
    :touch => {
      drag_pitch(tab, :finger, class, path)
      tab.finger_up()
    }
    :mouse => {
      drag_pitch(tab, :mouse, class, path)
      tab.pointer_up()
    }
  }
}

test "whichever control follows which, by mouse, keys or touch, one Undo takes back one change" {
  set_time_limit(180s)
  hand = each(Hand.mouse, :keys, :touch)
  tab = open_on_phone()
  tab.store(:local, "deal", json.encode(opening_deal))

  // The name, two sliders and a switch each follow each other, and all but the name themselves.
  var earlier = List<Text?>()
  for i, control in "NENPNSEEPESPPSSN".bytes {
    earlier.push(tab.stored(:local, "deal"))
    match control {
      'N' => tab.type("Next airline", "Air {i}")
      'E' => move_pitch_with(hand, tab, "Economy")
      'P' => move_pitch_with(hand, tab, "Premium")
      else => press_with(hand, tab, "New covers in the airline's colors")
    }

    expect tab.stored(:local, "deal") != earlier[i]
  }

  for deal in reverse earlier {
    press_with(hand, tab, "Undo")
    expect tab.stored(:local, "deal") == deal
  }
}

test "a drag is one step if the name loses the focus during it" {
  tab = open_on_phone()
  tab.type("Next airline", "Kestrel Air")
  drag_pitch(tab, :finger, "Economy", [30, 32])
  tab.press("tab")
  (x, y) = pitch_point(tab, "Economy", 34)
  tab.finger_move("Economy pitch", x, y)
  tab.finger_up()
  expect tab.value("Economy pitch") == "34"
  tab.tap("Undo")
  expect tab.value("Economy pitch") == "30" and tab.value("Next airline") == "Kestrel Air"
}

test "a touch that's cut short, or becomes a scroll, isn't one step with the next" {
  tab = open_on_phone()
  if each(true, false) {
    drag_pitch(tab, :finger, "Economy", [30, 32])
    tab.cancel_touch()
  } else {
    (x, y) = pitch_point(tab, "Economy", 32)
    tab.finger_down("Economy pitch", x, y)
    tab.finger_move("Economy pitch", x, y - 100.0)
    tab.finger_up()
  }

  drag_pitch(tab, :finger, "Economy", [32, 34])
  tab.finger_up()
  tab.tap("Undo")
  expect tab.value("Economy pitch") == "32"
}

test "a choice that changes nothing isn't a step" {
  tab = open_tab("/")
  start_from(tab, "Three-class network")
  expect tab.is_disabled("Undo")
}
