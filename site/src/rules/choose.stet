// Chooses the filter that leaves the least to fix, of those that a person could type through.
// `off` is the total for no filter, and `totals` has those for the filters that were tried.
import ./advice_proofs { gains_add_up, is_baseline }
import ./advice_spec { is_advised_by_first, is_the_advice }
import ./outcome { Outcome }
import ./sample { Sample }
import ./total { Total }

// Whether the advice goes by the least to fix in all the recordings, or on the newest, which is
// last.
pub type Favor = everything | newest

pub fn best_of(favor: Favor, off: Total, totals: [Total]) -> Total {
  proved require is_baseline(off, totals)
  claim is_the_advice(result, favor, off, totals)

  var best = off
  for at, total in totals {
    // No filter is the gentlest and swallows nothing, so it takes fewer fixes to beat it.
    invariant is_the_advice(best, favor, off, totals[..at])

    proof gains_add_up(total.outcomes, off.outcomes)
    if total.is_usable() and is_better(total, best, favor) { best = total }
  }

  best
}

fn is_better(a: Total, b: Total, favor: Favor) -> Bool {
  if favor == :newest and a.newest_fixes() != b.newest_fixes() {
    return a.newest_fixes() < b.newest_fixes()
  }

  if a.fixes() != b.fixes() { return a.fixes() < b.fixes() }
  if a.swallowed() != b.swallowed() { return a.swallowed() < b.swallowed() }
  (x, y) = (a.filter, b.filter)
  (x.stops_repeats, x.hold_ms, x.delay_ms) < (y.stops_repeats, y.hold_ms, y.delay_ms)
}

// How the advice from all but the last recording does on the last.
pub fn trial_of(samples: [Sample], favor: Favor, off: Total, totals: [Total]) -> Outcome? {
  proved require is_baseline(off, totals)
  claim (result is none) == (samples.size < 2)
  claim if result is some(trial) {
    trial == Outcome(samples[samples.size - 1], trial.filter)
      and is_advised_by_first(samples.size - 1, trial.filter, favor, off, totals)
  }

  if samples.size < 2 { return none }
  last = samples.size - 1
  earlier = best_of(favor, off.of_first(last), totals.map(total => total.of_first(last)))
  Outcome(samples[last], earlier.filter)
}

pub fn none_suits_all(off: Total, totals: [Total]) -> Bool {
  claim result == advice_spec.none_suits_all(off, totals)

  off.outcomes.size > 1
    and totals.any(total => total.fixes() < off.fixes())
    and not totals.any(total => total.fixes() < off.fixes() and total.qualifies())
}
