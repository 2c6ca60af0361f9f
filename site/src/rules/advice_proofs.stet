// The steps that the prover needs, to get from the choosing to what's claimed of the advice.
import ./advice_spec { does_no_harm, is_the_advice, is_usable, newest_fixes }
import ./filter { Filter, no_filter, output }
import ./outcome { Outcome, knows_unfiltered }
import ./sample { Sample }
import ./total { Total }

// Whether `off` is what no filter does, on the recordings that all of `totals` are for.
pub spec fn is_baseline(off: Total, totals: [Total]) -> Bool {
  off.filter == no_filter
    and off.outcomes.all(it => it.swallowed.is_empty())
    and every total in totals { is_measured_against(total.outcomes, off.outcomes) }
}

// Whether each outcome's `unfiltered` is what no filter leaves to fix on the same recording.
pub spec fn is_measured_against(outcomes: [Outcome], off: [Outcome]) -> Bool {
  outcomes.size == off.size
    and every i, outcome in outcomes { outcome.unfiltered == off[i].to_delete + off[i].to_retype }
}

pub proof fn is_measured(samples: [Sample], filter: Filter) {
  claim is_measured_against(Total(samples, filter).outcomes, Total(samples, no_filter).outcomes)

  prove every sample in samples {
    Outcome(sample, filter).unfiltered == Outcome(sample, no_filter).fixes()
  } by {
    knows_unfiltered(sample, filter)
  }
}

// A filter that's worse on no recording lowers the total by at least what it gains on the newest.
pub proof fn gains_add_up(outcomes: [Outcome], off: [Outcome]) {
  require is_measured_against(outcomes, off)

  spec last = off.size - 1
  spec gain =
    off.sum(it => it.to_delete + it.to_retype) - outcomes.sum(it => it.to_delete + it.to_retype)
  claim if last >= 0 and outcomes.all(it => it.to_delete + it.to_retype <= it.unfiltered) {
    gain >= outcomes[last].unfiltered - (outcomes[last].to_delete + outcomes[last].to_retype)
  }

  if off.size > 0 { gains_add_up(outcomes[..off.size - 1], off[..off.size - 1]) }
}

pub proof fn usable_is_harmless(samples: [Sample], best: Total) {
  require best == Total(samples, best.filter) and (best.filter == no_filter or is_usable(best))
  claim does_no_harm(best, Total(samples, no_filter), samples)
  claim if best.filter != no_filter {
    any outcome in best.outcomes { not output(outcome.strokes).is_empty() }
  }

  is_measured(samples, best.filter)
}

pub proof fn compare_picks(for_everything: Total, for_newest: Total, off: Total, totals: [Total]) {
  require is_baseline(off, totals)
  require is_the_advice(for_everything, :everything, off, totals)
  require is_the_advice(for_newest, :newest, off, totals)
  claim newest_fixes(for_newest) <= newest_fixes(for_everything)
  claim (for_newest == off) == (for_everything == off)
  claim if off.outcomes.size == 1 { for_newest.filter == for_everything.filter }
}
