// Every returned unit, with a box that marks it worn out.
import fields
import extra/data_table { DataTable, column }
import ../cabin { Unit, condition_name }
import ../desk
import ../part { part_of }
import ../wording { describe_place }

data UnitLine { position: Size, location: Text, part: Text, condition: Text }
pub UnitLine is fields.Fields

fn unit_lines(units: [Unit]) -> List<UnitLine> {
  List.filled_by(units.size, position => UnitLine {
    position,
    location: describe_place(units[position]),
    part: part_of(units[position]).label(),
    condition: condition_name(units[position].is_worn),
  })
}

pub view ConditionList() {
  live units = desk.proposal.refit.before.from_nose()
  live columns = [
    column("location", "Returned unit", sortable: false),
    column("part", "Part", filter: true),
    column("condition", "Condition", filter: true),
  ]
  live table = data_table.table(unit_lines(@units), line => line.location, @columns)

  <p class="muted">
    "Tick each returned unit that's worn out. It's removed, and never used again."
  </p>
  <DataTable table={@table} label="Returned units" class="conditions">
    view cell(line, field) {
      if field == "condition" and @units.get(line.position) is some(unit) {
        <WornBox unit={unit}/>
      } else {
        "{@table.cell_text(line, field)}"
      }
    }
  </DataTable>
}

view WornBox(unit: Unit) {
  <label>
    <input
      type="checkbox"
      aria-label="Worn out: {describe_place(unit)}"
      checked={unit.is_worn}
      on.change={desk.apply(:mark(unit.place(), checked))}
    />
    {condition_name(unit.is_worn)}
  </label>
}
