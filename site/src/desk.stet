// The deal that's being worked on, which is saved in the browser, and its history.
import storage
import extra/undo { History }
import widgets/toasts
import ./catalog { Class }
import ./change { Change, changed }
import ./deal { Deal, opening_deal }
import ./inspection { Inspection, inspection_of }
import ./proposal { Proposal }
import ./saved_work { read_deal }
import ./wording { describe_loss }

// Undo mustn't erase another tab's work.
live saved =
  storage.slot("deal", opening_deal, from_text: read_deal, on.outside_change: forget_history())

task report_damage {
  if @saved.is_unreadable {
    message = "The saved deal couldn't be read, so the page has started with its first deal."
    toasts.show(message, kind: :warning, duration: 0s)
  }
}

var history = History<Deal>.new()

// A run of changes to one control, which is one step of the history.
pub type Gesture = typing | dragging(Class)

// The gesture that's under way, and the deal as it was before that.
var under_way: (Gesture, Deal)? = none

pub live deal = @saved.value
pub live proposal = Proposal(@deal)

live is_mid_gesture = @under_way is some((_, before)) and before != @deal
pub live can_undo = @is_mid_gesture or @history.can_undo()
pub live can_redo = not @is_mid_gesture and @history.can_redo()

// Makes a change as one step of the history.
pub fn apply(change: Change) {
  catch_up()
  open(changed(@deal, change))
}

// Changes the aircraft, and offers back the marks or the survey that this drops. One stray key can
// do that in the list of aircraft, and Put back can do it to work that's newer than its message.
// Loading a survey or opening an option doesn't come here, since it's meant to replace them.
pub fn choose_aircraft(chosen: Inspection) {
  catch_up()
  before = inspection_of(@deal)
  open(changed(@deal, :aircraft(chosen)))
  offer_back(before)
}

// Says what a choice of aircraft dropped, until that's dismissed or is back, by whatever means.
action offer_back(dropped: Inspection) {
  overlap if running

  loss = dropped.loss_in(@deal) else return
  message = describe_loss(loss, dropped.airframe.serial())
  await race(
    () => if await toasts.show_with_button(message, "Put back", kind: :warning, duration: 0s) {
      choose_aircraft(dropped)
    },
    () => { await until dropped.loss_in(@deal) is none },
  )
}

pub fn open(next: Deal) {
  catch_up()
  end_any_gesture()
  if next == @deal { return }
  @history.record(@deal)
  @saved.set(next)
}

// Makes a change at once, but as one step with the rest of its gesture. A touch on a slider doesn't
// move the focus, so one gesture can begin before another's control has said that it's over.
pub fn continue_gesture(gesture: Gesture, change: Change) {
  catch_up()
  if not is_under_way(gesture) {
    end_any_gesture()
    @under_way = (gesture, @deal)
  }

  @saved.set(changed(@deal, change))
}

pub fn end_gesture(gesture: Gesture) {
  if is_under_way(gesture) { end_any_gesture() }
}

fn is_under_way(gesture: Gesture) -> Bool {
  @under_way is some((current, _)) and current == gesture
}

fn end_any_gesture() {
  if @under_way.take() is some((_, before)) and before != @deal { @history.record(before) }
}

pub fn step_back() {
  catch_up()
  end_any_gesture()
  var shown = copy @deal
  if @history.undo(edit shown) { @saved.set(shown) }
}

pub fn step_forward() {
  catch_up()
  end_any_gesture()
  var shown = copy @deal
  if @history.redo(edit shown) { @saved.set(shown) }
}

// A tab that was frozen, or that Back has returned to, hasn't heard what another saved meanwhile.
fn catch_up() { @saved.read_again() }

fn forget_history() {
  @history.clear()
  @under_way = none
}
