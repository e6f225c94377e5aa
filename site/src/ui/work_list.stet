// Every unit of both cabins, and what's done with it.
import browser
import icons { Icon }
import extra/data_table { DataTable, column }
import ../aircraft { Exit }
import ../desk
import ../refit { Fate }
import ../wording { describe_passage, describe_problem }
import ../work_order { work_list_file, work_orders }

pub view WorkList() {
  live orders = work_orders(desk.proposal.refit)
  live columns = [
    column("number", "No."),
    column("outcome", "Outcome", filter: true),
    column("part", "Part", filter: true),
    column("from", "From"),
    column("to", "To"),
    column("travel", "Travel", sortable: false),
    column("condition", "Condition", filter: true),
  ]
  live table = data_table.table(@orders, order => "{order.number}", @columns)

  <DataTable table={@table} label="Work list" class="work-list">
    view cell(order, field) {
      if field == "outcome"
          and Fate.all.first_where(it => it.label == order.outcome) is some(fate) {
        <span class="swatch" data-tone={fate.name}></span>" "
      }
      "{@table.cell_text(order, field)}"
    }
    view buttons() { <DownloadButton/> }
  </DataTable>
  <ul class="passages muted" aria-label="Exit passages">
    for exit in Exit.all { <li>{describe_passage(exit)}</li> }
  </ul>
}

view DownloadButton() {
  live file = work_list_file(desk.proposal)

  <div class="download">
    if @file is none {
      <p id="no-download">
        "There's no download without a quote. "
        {desk.proposal.problems.map(describe_problem).join(" ")}
      </p>
    }
    <button
      disabled={@file is none}
      aria-describedby={if @file is none { "no-download" } else { none }}
      on.click={if @file is some(text) { Files.download(File([text], "work-list.csv")) }}
    >
      <Icon name={icons.download}/>"Download all"
    </button>
  </div>
}
