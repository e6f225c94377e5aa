// What stands on each side of each bay.
import ../aircraft { Bay, Side }
import ../catalog { Fixture }
import ../desk

pub view BayGrid() {
  <div class="bays">
    <span></span><span>"Left"</span><span>"Right"</span>
    for bay in Bay.all {
      <span>{bay.label}</span>
      for side in Side.all { <FixturePicker bay={bay} side={side}/> }
    }
  </div>
  <small class="muted">"Seats can use an empty bay that's between the two doors."</small>
}

view FixturePicker(bay: Bay, side: Side) {
  live chosen: Fixture? = desk.deal.wishes.fixtures.get((bay, side))

  <select
    aria-label="{bay.label} bay, {side.name}"
    class.vacant={@chosen is none}
    value={@chosen}
    on.change={desk.apply(:fixture(bay, side, value))}
  >
    <option value="">"Empty"</option>
    for fixture in Fixture.all { <option value={fixture.name}>{fixture.label}</option> }
  </select>
}
