// The returned cabin above the proposed one, with a ribbon from each reused unit to its new place.
import icons { Icon }
import extra/zoomable { Zoomable }
import ../catalog { Class }
import ../desk
import ../refit { Fate, Refit }
import ../work_order { describe_job }
import ./cabin_plan { CabinPlan, Coloring, Plan }
import ./tracing
import ./unit_shape { BlockedSeatIcon }

// The ribbons run between the two hulls.
const ribbon_top = Plan.returned.y + 81
const ribbon_bottom = Plan.proposed.y - 81

pub view SeatMap() {
  var coloring = Coloring.by_fate
  live refit = desk.proposal.refit

  <section class="map dark" aria-label="Seat map">
    <header>
      <Legend refit={@refit} coloring={@coloring}/>
      <div class="segmented" role="group" aria-label="Color the map by">
        for choice in Coloring.all {
          <button class="small" aria-pressed={@coloring == choice} on.click={@coloring = choice}>
            {choice.label}
          </button>
        }
      </div>
    </header>
    <Zoomable label="Returned and proposed cabins">
      <svg
        viewBox="-125 -4 1390 558"
        role="img"
        aria-label="The returned cabin, above the proposed one"
      >
        <Ribbons refit={@refit}/>
        <CabinPlan
          plan={:returned}
          refit={@refit}
          airline={desk.deal.airframe.airline()}
          coloring={@coloring}
        />
        <CabinPlan
          plan={:proposed}
          refit={@refit}
          airline={desk.deal.customer_name()}
          coloring={@coloring}
        />
      </svg>
    </Zoomable>
    if tracing.job is some(job) {
      <p class="story">{describe_job(job, @refit)}</p>
    } else {
      <p class="story muted">"Point at a seat or a galley to see what becomes of it."</p>
    }
  </section>
}

view Ribbons(refit: Refit) {
  middle = (ribbon_top + ribbon_bottom) / 2

  for job in refit.jobs key job {
    before = refit.old_unit(job) else continue
    after = refit.new_unit(job) else continue
    (from, to) = ((before.station + before.end()) / 2, (after.station + after.end()) / 2)
    <path
      class="ribbon"
      class.traced={tracing.job == job}
      data-tone={job.fate().name}
      d="M{from} {ribbon_top} C{from} {middle} {to} {middle} {to} {ribbon_bottom}"
    />
  }
}

view Legend(refit: Refit, coloring: Coloring) {
  <ul class="legend">
    match coloring {
      :by_fate => {
        <li class="muted">"Seat units"</li>
        for fate in Fate.all {
          <LegendKey tone={fate.name} label={fate.label} count={refit.seat_units(fate)}/>
        }
      }
      :by_class => {
        <li class="muted">"Proposed seats"</li>
        for class in Class.all {
          <LegendKey
            tone={class.name}
            label={class.label}
            count={refit.after.usable_seats_in(class)}
          />
        }
      }
    }
    if refit.before.worn_units() > 0 { <li><Icon name={icons.x}/>"Worn out"</li> }
    if refit.after.units.any(unit => unit.is_blocked) { <li><BlockedSeatIcon/>"Blocked seat"</li> }
  </ul>
}

view LegendKey(tone: Literal, label: Str, count: Int) {
  <li><span class="swatch" data-tone={tone}></span>"{label} "<b>"{count}"</b></li>
}
