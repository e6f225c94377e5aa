// The proposal that goes to the airline: its seats, its cost and its days out of service.
import fields
import extra/data_table { column }
import ../catalog { Class }
import ../desk
import ../quote { Line, Quote, cover_price, fixture_fee, hangar_rate, hourly_rate, itemize }
import ../wording { describe_blocking, describe_wear, dollars }
import ./timeline { Timeline }

pub view ProposalSheet() {
  <div class="sheet">
    <section class="seating">
      <header>
        <h2>"Seats"</h2>
        <p class="wear">{describe_wear(desk.proposal.refit.before.worn_units())}</p>
      </header>
      <SeatTable/>
    </section>
    if desk.proposal.quote is some(quote) {
      if quote.lines.is_empty() {
        opening = if desk.deal.blocked.is_empty() { "This" } else { "Blocked seats aside, this" }
        <p class="empty">
          "{opening} is the cabin as it was returned, so there's nothing to do or to pay."
        </p>
      } else {
        <section class="cost"><h2>"Refit cost"</h2><CostTable quote={quote}/></section>
        <section><h2>"Days out of service"</h2><Timeline quote={quote}/></section>
      }
    } else {
      <p class="empty">"There's no cost or schedule until this layout can be quoted."</p>
    }
  </div>
}

data SeatLine { name: Text, seat: Text, returned: Int, proposed: Int, change: Text }
pub SeatLine is fields.Fields

fn seat_line(name: Str, seat: Str, returned: Int, proposed: Int) -> SeatLine {
  SeatLine { name, seat, returned, proposed, change: wording.signed(proposed - returned) }
}

fn seat_lines() -> List<SeatLine> {
  (before, after) = (desk.proposal.refit.before, desk.proposal.refit.after)
  slack = if desk.deal.aligns_rows { " or more" } else { "" }
  var lines = List<SeatLine>()
  for class in Class.all {
    section = desk.deal.wishes.sections.get(class)
    if section is none and before.usable_seats_in(class) == 0 { continue }
    rows = wording.rows(after.rows_in(class))
    blocking = describe_blocking(desk.deal, class)
    seat = section.map(it => "{rows} of {it.model.label} at {it.pitch} in{slack}{blocking}")
      else "Not offered"
    lines.push(
      seat_line(class.label, seat, before.usable_seats_in(class), after.usable_seats_in(class))
    )
  }

  lines + [seat_line("Total", "", before.usable_seats(), after.usable_seats())]
}

view SeatTable() {
  live columns = [
    column("name", "Class", sortable: false),
    column("seat", "Proposed layout", sortable: false, cell_class: "wrap"),
    column("returned", "Returned", sortable: false),
    column("proposed", "Proposed", sortable: false),
    column("change", "Change", sortable: false, numeric: true),
  ]
  live table = data_table.table(seat_lines(), line => line.name, @columns)

  <data_table.Table table={@table} label="Seats by class" class="totaled"/>
}

data CostLine { name: Text, basis: Text, amount: Text }
pub CostLine is fields.Fields

fn cost_lines(quote: Quote) -> List<CostLine> {
  lines = quote.lines.map(line => CostLine {
    name: line.charge.label,
    basis: basis(line),
    amount: dollars(line.amount),
  })

  lines + [CostLine { name: "Total", basis: "", amount: dollars(quote.total()) }]
}

fn basis(line: Line) -> Text {
  count = line.quantity
  match line.charge {
    :seats | :fixtures => itemize(line.charge, desk.proposal.refit)
      .map(it => "{it.quantity} {it.name} ({dollars(it.amount)})")
      .join(", ")
    :covers => "{count} at {dollars(cover_price)}"
    :labor => "{count.with_noun("hour", "hours")} at {dollars(hourly_rate)}"
    :layout_approval => "Flat fee"
    :fixture_approval => "{count} at {dollars(fixture_fee)}"
    :hangar => "{wording.days(count)} at {dollars(hangar_rate)}"
  }
}

view CostTable(quote: Quote) {
  live columns = [
    column("name", "Item", sortable: false),
    column("basis", "Basis", sortable: false, cell_class: "wrap"),
    column("amount", "Amount", sortable: false, numeric: true),
  ]
  live table = data_table.table(cost_lines(quote), line => line.name, @columns)

  <data_table.Table table={@table} label="Refit cost" cards={false} class="totaled"/>
}
