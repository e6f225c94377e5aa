// The seat model, pitch and rows of one class.
import icons { Icon }
import ../catalog { Class, models_for }
import ../desk
import ../wishes { RowCount, Section, max_rows }
import ../wording

pub view ClassCard(cabin_class: Class, section: Section) {
  live name = cabin_class.label
  live usable = desk.proposal.refit.after.usable_seats_in(cabin_class)

  <div class="class-card" data-tone={cabin_class.name}>
    <header>
      <h3><span class="swatch"></span>{@name}</h3>
      <span class="muted seat-count">{wording.seats(@usable)}</span>
      <button
        class="ghost icon small"
        aria-label="Remove {@name}"
        on.click={desk.apply(:withdraw(cabin_class))}
      >
        <Icon name={icons.x}/>
      </button>
    </header>
    <span>"Seat"</span>
    <select
      aria-label="{@name} seat"
      value={section.model}
      on.change={desk.apply(:model(cabin_class, value))}
    >
      for model in models_for(cabin_class) {
        <option value={model.name}>
          "{model.label}, {model.fitted_seats}+{model.fitted_seats}"
        </option>
      }
    </select>
    <span>"Pitch"</span>
    <PitchSlider cabin_class={cabin_class} section={section}/>
    <span>"Rows"</span>
    <RowStepper cabin_class={cabin_class} section={section}/>
    if section.model.is_triple() {
      <label class="blocking">
        <input
          type="checkbox"
          aria-label="Block middle seats in {@name}"
          checked={desk.deal.blocked.has(cabin_class)}
          on.change={desk.apply(:block_middle(cabin_class, checked))}
        />
        "Block middle seats"
      </label>
    }
  </div>
}

view PitchSlider(cabin_class: Class, section: Section) {
  <div class="control">
    // A new key replaces the slider, so that the last model's range can't cut its value short.
    <input
      type="range"
      key={section.model}
      aria-label="{cabin_class.label} pitch"
      min={section.model.min_pitch}
      max={section.model.max_pitch}
      value={section.pitch}
      on.input={desk.continue_gesture(:dragging(cabin_class), :pitch(cabin_class, value))}
      on.change={desk.end_gesture(:dragging(cabin_class))}
      on.pointercancel={desk.end_gesture(:dragging(cabin_class))}
    />
    <b class="pitch">"{section.pitch} in"</b>
  </div>
}

view RowStepper(cabin_class: Class, section: Section) {
  live is_filling = desk.deal.wishes.fills(cabin_class)
  live rows = if @is_filling {
    desk.proposal.refit.after.rows_in(cabin_class)
  } else {
    Int(section.rows)
  }

  fn step(by: Int) {
    if RowCount.of(@rows + by) is some(count) { desk.apply(:rows(cabin_class, count)) }
  }

  <div class="control">
    <button
      class="icon small"
      aria-label="Fewer {cabin_class.label} rows"
      disabled={@rows <= 1}
      on.click={step(-1)}
    >
      <Icon name={icons.minus}/>
    </button>
    <b class="rows">"{@rows}"</b>
    <button
      class="icon small"
      aria-label="More {cabin_class.label} rows"
      disabled={@rows >= max_rows}
      on.click={step(1)}
    >
      <Icon name={icons.plus}/>
    </button>
    if desk.deal.wishes.is_rearmost(cabin_class) {
      <label>
        <input type="checkbox" checked={@is_filling} on.change={desk.apply(:fill_cabin(checked))}/>
        "Fill the cabin"
      </label>
    }
  </div>
}
