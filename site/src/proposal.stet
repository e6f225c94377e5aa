// A deal, worked out: the refit, and either its quote or the reasons why it has none.
import ./aircraft { fitted_seat_limit }
import ./alignment { align }
import ./cabin { Cabin, blocking_keeps_rows, fitted_count, usable_count }
import ./deal { Deal }
import ./draft { grants }
import ./planner { Shortfall, has_rows, pack, shortfalls }
import ./quote { Quote, quote_for, same_work_same_quote }
import ./refit { Refit, has_same_work }
import ./wishes { Wishes }

pub type Problem = over_limit(excess: Int) | no_room(Shortfall) | no_seats

pub type Proposal {
  pub readonly refit: Refit,
  pub readonly problems: List<Problem>,
  pub readonly quote: Quote?,
}
  // A layout above the passenger limit can't be quoted, whatever is blocked. The limit is written
  // out, so that the claim doesn't take it from the code that it judges.
  claim if fitted_count(@refit.after) > 186 { @quote is none }
  claim if @quote is some(quote) { quote.fitted_seats == fitted_count(@refit.after) }
  // A quote is never withheld without a reason, or given despite one.
  claim (@quote is not none) == @problems.is_empty()

pub fn Proposal.new(deal: Deal) -> Proposal {
  // The refit goes from the cabin that the last airline left to the one that the next wishes for.
  claim result.refit.before == match deal.airframe {
    :surveyed(survey) => survey.cabin.marked(deal.worn)
    :meridian | :zest | :aurelia => pack(deal.airframe.layout()).marked(deal.worn)
  }

  spec laid_out = if deal.aligns_rows {
    align(deal.wishes, deal.returned_cabin())
  } else {
    pack(deal.wishes)
  }

  claim result.refit.after == laid_out.blocking(deal.blocked)
  claim grants(result.refit.after, deal.wishes)

  claim every unit in result.refit.before.units { not unit.is_blocked }

  // Nothing that the team has marked worn out flies again.
  claim every job in result.refit.jobs {
    if job is :keep(from, _) | :move(from, _) {
      not deal.worn.has(result.refit.before.units[from].place())
    }
  }

  // There's a quote just when the rows fit, and have from 1 to 186 fitted seats.
  claim (result.quote is not none)
    == (has_rows(result.refit.after, deal.wishes) and 1 <= fitted_count(result.refit.after) <= 186)
  claim result.problems == find_problems(deal.wishes, result.refit.after)
  claim if result.quote is not none { result.quote == quote_for(result.refit, deal.new_covers) }

  returned = deal.returned_cabin()
  proposed = if deal.aligns_rows { align(deal.wishes, returned) } else { pack(deal.wishes) }
  refit = Refit(returned, proposed).blocking(deal.blocked)
  problems = find_problems(deal.wishes, refit.after)
  quote = if problems.is_empty() { quote_for(refit, deal.new_covers) } else { none }
  Proposal { refit, problems, quote }
}

// Blocking moves no unit and changes no job. It neither gives a quote nor takes one, and a quote
// keeps its lines and its days.
pub proof fn blocking_is_free(deal: Deal) {
  claim if Proposal(Deal { ..deal, blocked: Set() }) returns open {
    if Proposal(deal) returns blocked {
      has_same_work(open.refit, blocked.refit)
        and (blocked.quote is none) == (open.quote is none)
        and (if open.quote is some(plain) {
          blocked.quote is some(quote)
            and quote.lines == plain.lines
            and quote.phases == plain.phases
        })
    }
  }

  if Proposal(Deal { ..deal, blocked: Set() }) returns open {
    if Proposal(deal) returns blocked {
      same_work_same_quote(open.refit, blocked.refit, deal.new_covers)
      blocking_keeps_rows(open.refit.after, blocked.refit.after)
      prove has_rows(open.refit.after, deal.wishes) == has_rows(blocked.refit.after, deal.wishes)
    }
  }
}

fn find_problems(wishes: Wishes, cabin: Cabin) -> List<Problem> {
  // Each reason is given just when it's true.
  claim result.is_empty() == (has_rows(cabin, wishes) and 1 <= fitted_count(cabin) <= 186)
  claim result.has(:no_seats) == (usable_count(cabin) == 0)
  claim every excess: Int {
    result.has(:over_limit(excess)) == (excess > 0 and fitted_count(cabin) == 186 + excess)
  }

  claim every shortfall: Shortfall {
    result.has(:no_room(shortfall)) == shortfalls(wishes, cabin).has(shortfall)
  }

  var problems = shortfalls(wishes, cabin).map(shortfall => Problem.no_room(shortfall))
  fitted = cabin.fitted_seats()
  if fitted > fitted_seat_limit { problems.push(:over_limit(fitted - fitted_seat_limit)) }
  if cabin.usable_seats() == 0 { problems.push(:no_seats) }
  problems
}
