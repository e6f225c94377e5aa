// Which aircraft came back: a built-in one, or one that a survey describes.
import ../desk
import ../fleet { built_in }

pub view AircraftPicker() {
  live chosen = desk.deal.airframe
  live choices = if @chosen is :surveyed(_) { built_in + [@chosen] } else { built_in }
  live position = @choices.find(@chosen) else panic("the chosen aircraft isn't listed")

  <label>
    "Returned aircraft"
    <select
      value={@position}
      on.change={if built_in.get(value) is some(airframe) { desk.apply(:airframe(airframe)) }}
    >
      for i, airframe in @choices key i {
        <option value="{i}">
          "{airframe.serial()}, from {airframe.airline()}"
          if airframe is :surveyed(_) { " (survey)" }
        </option>
      }
    </select>
  </label>
}
