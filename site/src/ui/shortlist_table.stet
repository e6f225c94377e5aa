// The button that adds to the shortlist, and the table that compares its options.
import fields
import icons { Icon }
import extra/data_table { column }
import ../desk
import ../proposal { Proposal }
import ../shelf
import ../shortlist { Entry }
import ../wording { describe_blocking, dollars }

pub view ShortlistButton() {
  live is_listed = shelf.has(desk.deal)

  <button
    class="ghost"
    disabled={@is_listed or desk.proposal.quote is none}
    on.click={shelf.add(desk.deal)}
  >
    if @is_listed {
      <Icon name={icons.bookmark_check}/>
    } else {
      <Icon name={icons.bookmark_plus}/>
    }
    <span class="wide-label">
      if @is_listed { "On the shortlist" } else { "Add to shortlist" }
    </span>
  </button>
}

data Summary {
  number: Int,
  parties: Text,
  layout: Text,
  seats: Int,
  cost: Int?,
  days: Int?,
  worn: Int,
}

pub Summary is fields.Fields

fn summarize(entry: Entry) -> Summary {
  proposal = Proposal(entry.deal)
  cabin = proposal.refit.after
  var features = List<Text>()
  for (class, section) in entry.deal.wishes.in_order() {
    blocking = describe_blocking(entry.deal, class)
    features.push("{cabin.usable_seats_in(class)} {class.label} at {section.pitch} in{blocking}")
  }

  if entry.deal.aligns_rows { features.push("rows lined up") }
  if entry.deal.new_covers { features.push("new covers") }

  Summary {
    number: entry.number,
    parties: "{entry.deal.airframe.serial()} for {entry.deal.customer_name()}",
    layout: features.join(", "),
    seats: cabin.usable_seats(),
    cost: proposal.quote?.total(),
    days: proposal.quote?.days(),
    worn: proposal.refit.before.worn_units(),
  }
}

pub view ShortlistTable() {
  live entries = shelf.entries()
  live columns = [
    column("number", "Option"),
    column("parties", "Deal", cell_class: "wrap"),
    column("layout", "Layout", sortable: false, cell_class: "wrap"),
    column("seats", "Seats"),
    column("cost", "Cost"),
    column("days", "Days"),
    column("worn", "Worn out"),
    data_table.actions_column("Actions", width: 120),
  ]
  live table = data_table.table(@entries.map(summarize), it => "{it.number}", @columns)

  if @entries.is_empty() {
    <p class="empty">
      "Add a few layouts to the shortlist from the top bar, and compare them here."
    </p>
  } else {
    <data_table.Table table={@table} label="Shortlisted options" class="shortlist">
      view cell(summary, field) {
        match field {
          "cost" => "{summary.cost.map(dollars) else "No quote"}"
          "actions" => if @entries.first_where(it => it.number == summary.number) is some(entry) {
            <EntryButtons entry={entry}/>
          }
          else => "{@table.cell_text(summary, field)}"
        }
      }
    </data_table.Table>
    <data_table.Footer table={@table}/>
  }
}

view EntryButtons(entry: Entry) {
  <button
    class="small"
    aria-label="Open option {entry.number}"
    disabled={entry.deal == desk.deal}
    on.click={desk.open(entry.deal)}
  >
    "Open"
  </button>
  <button
    class="ghost icon small"
    aria-label="Remove option {entry.number}"
    on.click={shelf.remove(entry)}
  >
    <Icon name={icons.x}/>
  </button>
}
