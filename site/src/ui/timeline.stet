// A bar for each phase of the refit, on a scale of days.
import ../quote { Quote }
import ../schedule { Phase }
import ../wording

pub view Timeline(quote: Quote) {
  total = quote.days()

  <ol>
    for phase in quote.phases {
      <li class="phase" data-stage={phase.stage.name}>
        <span class="stage">{phase.stage.label}</span>
        <span class="days" aria-hidden="true">
          for day in 0..total {
            <span class.busy={phase.start <= day < phase.start + phase.days}></span>
          }
        </span>
        <span class="dates muted">{dates(phase)}</span>
      </li>
    }
  </ol>
  <p class="back-in-service">"Back in service after {wording.days(total)}"</p>
}

fn dates(phase: Phase) -> Text {
  first = phase.start + 1
  if phase.days == 1 { "Day {first}" } else { "Days {first}–{phase.start + phase.days}" }
}
