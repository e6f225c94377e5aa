// The figures that a deal turns on, and whatever stands in the way of its quote.
import icons { Icon }
import ../advice { remedy, strains }
import ../aircraft { fitted_seat_limit }
import ../desk
import ../quote { reused_value }
import ../refit { Fate, Refit }
import ../wording { describe_problem, describe_remedy, describe_strain, dollars }

pub view Headline() {
  live refit = desk.proposal.refit

  <dl class="figures">
    <SeatFigure refit={@refit}/>
    <ReuseFigure refit={@refit}/>
    if desk.proposal.quote is some(quote) {
      <Figure label="Refit cost" figure={dollars(quote.total())}>
        "Reuses {dollars(reused_value(@refit))} of parts"
      </Figure>
      <Figure label="Out of service" figure={wording.days(quote.days())}>
        if quote.days() == 0 { "It can fly as it is" } else { "From arrival to sign-off" }
      </Figure>
    } else {
      <Figure label="Refit cost" figure="No quote">"Fix the layout first"</Figure>
      <Figure label="Out of service" figure="No quote">"Fix the layout first"</Figure>
    }
  </dl>
}

view Figure(label: Str, figure: Str, children: view()) {
  <div>
    <dt>{label}</dt>
    <dd class="figure">{figure}</dd>
    <dd class="note">children()</dd>
  </div>
}

view SeatFigure(refit: Refit) {
  usable = refit.after.usable_seats()

  <Figure label="Seats" figure="{usable}">
    "Was {refit.before.usable_seats()}, limit {fitted_seat_limit}"
    <div class="bar seat-bar">
      <span
        data-tone={
          if refit.after.fitted_seats() > fitted_seat_limit { "removed" } else { "bought" }
        }
        style.flex-grow="{usable}"
      ></span>
      <span style.flex-grow="{max(fitted_seat_limit - usable, 0)}"></span>
    </div>
  </Figure>
}

view ReuseFigure(refit: Refit) {
  <Figure label="Old interior reused" figure="{refit.percent_reused()}%">
    "{refit.units(:kept)} of {refit.before.units.size} units stay put"
    <div class="bar reuse-bar">
      for fate in [Fate.kept, Fate.moved, Fate.removed] {
        <span data-tone={fate.name} style.flex-grow="{refit.units(fate)}"></span>
      }
    </div>
  </Figure>
}

pub view Notices() {
  live cabin = desk.proposal.refit.after

  <div class="notices" role="status">
    for problem in desk.proposal.problems key problem {
      offered = remedy(problem, @cabin)
      <div class="notice problem">
        <Icon name={icons.ban}/>
        <p><b>"Can't be quoted. "</b>{describe_problem(problem)}</p>
        <button class="small primary" on.click={desk.apply(offered.change())}>
          {describe_remedy(offered)}
        </button>
      </div>
    }
    for strain in strains(@cabin) {
      <div class="notice strain">
        <Icon name={icons.triangle_alert}/>
        <p>{describe_strain(strain, @cabin.usable_seats())}</p>
      </div>
    }
  </div>
}
