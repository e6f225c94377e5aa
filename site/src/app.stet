import icons { Icon }
import widgets/shortcuts { Command }
import widgets/toasts
import widgets/tooltips
import ./aircraft { model_name, fitted_seat_limit }
import ./desk
import ./printer { BrowserPrinter, Printer }
import ./ui/details { Details }
import ./ui/headline { Headline, Notices }
import ./ui/seat_map { SeatMap }
import ./ui/shortlist_table { ShortlistButton }
import ./ui/wish_panel { WishPanel }

with Printer = BrowserPrinter {}

type Shortcut = undo | redo

const commands = [
  Command { id: Shortcut.undo, label: "Undo", keys: "mod+z" },
  Command { id: Shortcut.redo, label: "Redo", keys: "mod+shift+z" },
]

view Page() {
  var listener = shortcuts.Listener()

  <div
    class="app"
    on.keydown={match @listener.press(event, commands) {
      some(:undo) => desk.step_back()
      some(:redo) => desk.step_forward()
      none => {}
    }}
  >
    <TopBar/>
    <div class="wishes"><WishPanel/></div>
    <main>
      <Letterhead/>
      <Headline/>
      <SeatMap/>
      <Notices/>
      <Details/>
    </main>
    <toasts.ToastList/>
    <tooltips.Tooltips/>
  </div>
}

view TopBar() {
  <header class="top dark">
    <h1><Icon name={icons.plane}/>"Cabin Refit"</h1>
    <p class="muted wide-only">"{model_name} · up to {fitted_seat_limit} passengers"</p>
    <div class="actions">
      <button
        class="ghost icon"
        aria-label="Undo"
        data-tip="Undo"
        disabled={not desk.can_undo}
        on.click={desk.step_back()}
      >
        <Icon name={icons.undo_2}/>
      </button>
      <button
        class="ghost icon"
        aria-label="Redo"
        data-tip="Redo"
        disabled={not desk.can_redo}
        on.click={desk.step_forward()}
      >
        <Icon name={icons.redo_2}/>
      </button>
      <ShortlistButton/>
      <button class="primary" disabled={desk.proposal.quote is none} on.click={Printer.print()}>
        <Icon name={icons.printer}/><span class="wide-label">"Print proposal"</span>
      </button>
    </div>
  </header>
}

// This shows only on paper, where it stands in for the top bar and the wishes.
view Letterhead() {
  <hgroup class="letterhead">
    <h1>"Cabin refit proposal for {desk.deal.customer_name()}"</h1>
    <p>"{model_name}, {desk.deal.airframe.serial()}, returned by {desk.deal.airframe.airline()}"</p>
  </hgroup>
}
