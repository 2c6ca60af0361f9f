// The steps that the prover needs, to get from the choosing to what's claimed of the advice.
import ./advice_spec { is_open, is_the_advice, last_fixes }
import ./filter { Filter, no_filter, output }
import ./outcome { Outcome, knows_unfiltered }
import ./sample { Sample }
import ./total { Total }

// Whether each outcome's `unfiltered` is what no filter leaves to fix on the same recording.
pub spec fn is_measured_against(outcomes: [Outcome], off: [Outcome]) -> Bool {
  outcomes.size == off.size
    and every i, outcome in outcomes { outcome.unfiltered == off[i].to_delete + off[i].to_retype }
}

pub proof fn is_measured(samples: [Sample], filter: Filter) {
  claim is_measured_against(Total(samples, filter).outcomes, Total(samples, no_filter).outcomes)

  prove every sample in samples {
    Outcome(sample, filter).unfiltered == Outcome(sample, no_filter).fixes()
  } by {
    knows_unfiltered(sample, filter)
  }
}

// A filter that's worse on no recording lowers the total by at least what it gains on the newest.
pub proof fn gains_add_up(outcomes: [Outcome], off: [Outcome]) {
  require is_measured_against(outcomes, off)

  spec last = off.size - 1
  spec gain =
    off.sum(it => it.to_delete + it.to_retype) - outcomes.sum(it => it.to_delete + it.to_retype)
  claim if last >= 0 and outcomes.all(it => it.to_delete + it.to_retype <= it.unfiltered) {
    gain >= outcomes[last].unfiltered - (outcomes[last].to_delete + outcomes[last].to_retype)
  }

  if off.size > 0 { gains_add_up(outcomes[..off.size - 1], off[..off.size - 1]) }
}

pub proof fn does_no_harm(samples: [Sample], best: Total) {
  require best == Total(samples, best.filter) and (best.filter == no_filter or is_open(best))
  claim every i, sample in samples {
    outcome = best.outcomes[i]
    outcome.fixes() <= Outcome(sample, no_filter).fixes()
      and 5 * outcome.to_retype <= outcome.strokes.count(stroke => sample.intends(stroke))
  }

  claim if best.filter != no_filter {
    any outcome in best.outcomes { not output(outcome.strokes).is_empty() }
  }

  is_measured(samples, best.filter)
}

pub proof fn compare_picks(even: Total, favoring: Total, off: Total, totals: [Total]) {
  require off.filter == no_filter
  require every total in totals { is_measured_against(total.outcomes, off.outcomes) }
  require is_the_advice(even, :everything, off, totals)
  require is_the_advice(favoring, :newest, off, totals)
  claim last_fixes(favoring) <= last_fixes(even)
  claim (favoring == off) == (even == off)
  claim if off.outcomes.size == 1 { favoring.filter == even.filter }
}
