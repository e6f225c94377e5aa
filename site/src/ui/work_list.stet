// Every unit of both cabins, and what's done with it.
import browser
import icons { Icon }
import extra/data_table { DataTable, column }
import ../aircraft { Exit }
import ../desk
import ../refit { Fate }
import ../wording { describe_passage }
import ../work_order { to_csv, work_orders }

pub view WorkList() {
  live orders = work_orders(desk.proposal.refit)
  live columns = [
    column("number", "No."),
    column("outcome", "Outcome", filter: true),
    column("part", "Part", filter: true),
    column("from", "From"),
    column("to", "To"),
    column("travel", "Travel", sortable: false),
  ]
  live table = data_table.table(@orders, order => "{order.number}", @columns)

  <DataTable table={@table} label="Work list" class="work-list">
    view cell(order, field) {
      if field == "outcome"
          and Fate.all.first_where(it => it.label == order.outcome) is some(fate) {
        <span class="swatch" data-tone={fate.name}></span>" "
      }
      "{@table.cell_text(order, field)}"
    }
    view buttons() {
      <button on.click={Files.download(File([to_csv(@orders)], "work-list.csv"))}>
        <Icon name={icons.download}/>"Download all"
      </button>
    }
  </DataTable>
  <ul class="passages muted" aria-label="Exit passages">
    for exit in Exit.all { <li>{describe_passage(exit)}</li> }
  </ul>
}
