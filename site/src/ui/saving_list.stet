// What the airline could give up for a cheaper refit.
import ../desk
import ../savings { Saving, SeatChange, savings }
import ../wording { describe_concession, dollars }

pub view SavingList() {
  live found = savings(desk.deal)

  if desk.proposal.quote is none {
    <p class="empty">"Savings are worked out once this layout can be quoted."</p>
  } else if @found.is_empty() {
    <p class="empty">"None of the usual concessions makes this refit cheaper."</p>
  } else {
    <p class="muted">"Each is priced by itself. Take one, and the rest are worked out again."</p>
    <ul>
      for saving in @found { <SavingCard saving={saving}/> }
    </ul>
  }
}

view SavingCard(saving: Saving) {
  live title = describe_concession(saving.concession, desk.deal.wishes)

  <li class="saving">
    <b>{@title}</b>
    <span class="amount">"Saves {dollars(saving.dollars)}"</span>
    <small class="muted">"{effect_on_days(saving.days)} · {effect_on_seats(saving.seats)}"</small>
    <button
      class="small"
      aria-label="Take: {@title}"
      on.click={desk.apply(saving.concession.change())}
    >
      "Take"
    </button>
  </li>
}

fn effect_on_days(saved: Int) -> Text {
  if saved == 0 { return "Same days" }
  "{wording.days(saved.abs())} {if saved > 0 { "sooner" } else { "later" }}"
}

fn effect_on_seats(changes: [SeatChange]) -> Text {
  if changes.is_empty() { return "same seats" }
  changes.map(it => "{it.class.label} {wording.signed(it.gained)}").join(", ")
}
