// Everything that the deal team can choose.
import icons { Icon }
import widgets/menus
import ../advice { is_unmatched }
import ../alignment { max_slide }
import ../briefs { Brief }
import ../catalog { Class }
import ../desk
import ./aircraft_picker { AircraftPicker, SurveyButtons }
import ./bay_grid { BayGrid }
import ./class_card { ClassCard }

pub view WishPanel() {
  <aside aria-label="The airline's wishes">
    <section>
      <AircraftPicker/>
      <SurveyButtons/>
      <label>
        "Next airline"
        <input
          maxlength="40"
          value={desk.deal.customer}
          on.input={desk.continue_gesture(:typing, :customer(value))}
          on.change={desk.end_gesture(:typing)}
        />
      </label>
    </section>
    <section>
      <header><h2>"Classes"</h2><BriefMenu/></header>
      <Mismatch/>
      <Classes/>
      <small class="muted">"Pitch is the distance from one row to the next."</small>
    </section>
    <section>
      <h2>"Galleys and lavatories"</h2>
      <BayGrid/>
    </section>
    <section>
      <h2>"The old seats"</h2>
      <ReuseOptions/>
    </section>
  </aside>
}

view BriefMenu() {
  <menus.Menu class="small">
    view label() { "Start from"<Icon name={icons.chevron_down}/> }
    <menus.MenuItem on.click={desk.apply(:start_as_returned)}>
      "The cabin as returned"
    </menus.MenuItem>
    for brief in Brief.all {
      <menus.MenuItem on.click={desk.apply(:start_from(brief))}>{brief.label}</menus.MenuItem>
    }
  </menus.Menu>
}

// This is beside the menu, so that it's in sight at once on any screen.
view Mismatch() {
  <div class="mismatch" role="status">
    if is_unmatched(desk.deal, desk.proposal.refit) {
      <p>"The returned cabin couldn't be matched exactly. The map shows what differs."</p>
    }
  </div>
}

view Classes() {
  <div class="classes" tabindex="-1">
    for (class, section) in desk.deal.wishes.in_order() key class {
      <ClassCard cabin_class={class} section={section}/>
    }
    <div class="offers">
      for class in Class.all {
        if desk.deal.wishes.sections.has(class) { continue }
        <button class="small" on.click={desk.apply(:offer(class))}>
          <Icon name={icons.plus}/>"Add {class.label}"
        </button>
      }
    </div>
  </div>
}

view ReuseOptions() {
  <label>
    <input
      type="checkbox"
      role="switch"
      checked={desk.deal.aligns_rows}
      on.change={desk.apply(:align_rows(checked))}
    />
    "Line rows up with the old ones"
  </label>
  <small class="muted">
    "A row may get up to {max_slide} in more legroom, if that lets old seats stay put, or be replaced where they stood. That can push a later row past an exit or a bay, but never costs a seat."
  </small>
  <label>
    <input
      type="checkbox"
      role="switch"
      checked={desk.deal.new_covers}
      on.change={desk.apply(:new_covers(checked))}
    />
    "New covers in the airline's colors"
  </label>
}
