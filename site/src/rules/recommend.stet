// Chooses the filter that leaves the least to fix, of those that a person could type through.
import ./filter { Filter, no_filter, output }
import ./outcome { Outcome, knows_unfiltered }
import ./press { Ms }
import ./sample { Sample }
import ./total { Total }

pub const hold_choices: List<Ms> = [0, 30, 50, 70, 100, 150, 200, 300]
pub const delay_choices: List<Ms> = [0, 50, 100, 150, 200, 300, 500]

// Every filter that the page tries.
pub const all_filters =
  pairs(hold_choices, delay_choices) + pairs(hold_choices, delay_choices, stops_repeats: true)

pub fn pairs(holds: [Ms], delays: [Ms], stops_repeats: Bool = false) -> List<Filter> {
  holds.flat_map(hold_ms => delays.map(delay_ms => Filter { hold_ms, delay_ms, stops_repeats }))
}

// Whether the advice goes by the least to fix in all the recordings, or on the newest, which is
// last.
pub type Favor = everything | newest

// It has the advice for either favor, so that changing that replays nothing.
pub type Recommendation {
  // What each of the filters that were tried would do.
  pub readonly totals: List<Total>,
  // Whether filters lower the total of several recordings, but none of those qualifies.
  pub readonly none_suits_all: Bool,
  for_everything: Pick,
  for_newest: Pick,
}

type Pick { best: Total, trial: Outcome? }

pub fn Recommendation.best(self, favor: Favor) -> read Total {
  if favor == :newest { @for_newest.best } else { @for_everything.best }
}

// How the advice from all but the last recording does on the last.
pub fn Recommendation.trial(self, favor: Favor) -> read Outcome? {
  if favor == :newest { @for_newest.trial } else { @for_everything.trial }
}

pub fn recommend(samples: [Sample], filters: [Filter]) -> Recommendation {
  spec unfiltered = Total(samples, no_filter)

  // Its figures and its swallowed letters are those of its own filter, on these samples.
  claim result.totals == filters.map(filter => Total(samples, filter))
  claim every favor: Favor {
    best = result.best(favor)
    best == Total(samples, best.filter) and (best.filter == no_filter or filters.has(best.filter))
  }

  claim every favor: Favor {
    is_the_advice(result.best(favor), favor, unfiltered, result.totals)
  }

  // No day is sacrificed to the others. On each, it's never worse than no filtering, and nobody has
  // to retype more than one in five of the letters that they meant.
  claim every favor: Favor {
    every i, sample in samples {
      outcome = result.best(favor).outcomes[i]
      outcome.fixes() <= Outcome(sample, no_filter).fixes()
        and 5 * outcome.to_retype <= outcome.strokes.count(stroke => sample.intends(stroke))
    }
  }

  // Nobody is left unable to type.
  claim every favor: Favor {
    if result.best(favor).filter != no_filter {
      any outcome in result.best(favor).outcomes { not output(outcome.strokes).is_empty() }
    }
  }

  // Favoring the newest recording never leaves more to fix on it, and does nothing if it's alone.
  claim if samples.last() is some(newest) {
    Outcome(newest, result.best(:newest).filter).fixes()
      <= Outcome(newest, result.best(:everything).filter).fixes()
  }

  claim if samples.size == 1 { result.best(:newest) == result.best(:everything) }

  // It never takes away a filter that helps, or finds one where there was none.
  claim (result.best(:newest).filter == no_filter) == (result.best(:everything).filter == no_filter)

  claim result.none_suits_all
    == (samples.size > 1 and none_that_lowers_qualifies(unfiltered, result.totals))

  // The trial's filter is chosen without the recording that it's tried on.
  claim every favor: Favor { (result.trial(favor) is none) == (samples.size < 2) }
  claim every favor: Favor {
    if result.trial(favor) is some(trial) {
      trial == Outcome(samples[samples.size - 1], trial.filter)
        and is_advised_by_first(samples.size - 1, trial.filter, favor, unfiltered, result.totals)
    }
  }

  off = Total(samples, no_filter)
  totals = filters.map(filter => Total(samples, filter))
  prove every k, filter in filters { is_measured_against(totals[k].outcomes, off.outcomes) } by {
    is_measured(samples, filter)
  }

  for_everything = pick(samples, :everything, off, totals)
  for_newest = pick(samples, :newest, off, totals)
  proof does_no_harm(samples, for_everything.best)
  proof does_no_harm(samples, for_newest.best)
  proof compare_picks(for_everything.best, for_newest.best, off, totals)
  none_suits_all = samples.size > 1 and has_no_fit(off, totals)
  Recommendation { totals, none_suits_all, for_everything, for_newest }
}

fn pick(samples: [Sample], favor: Favor, off: Total, totals: [Total]) -> Pick {
  proved require off.filter == no_filter and off.outcomes.all(it => it.swallowed.is_empty())
  proved require every total in totals { is_measured_against(total.outcomes, off.outcomes) }

  Pick { best: best_of(favor, off, totals), trial: trial_of(samples, favor, off, totals) }
}

fn has_no_fit(off: Total, totals: [Total]) -> Bool {
  claim result == none_that_lowers_qualifies(off, totals)

  totals.any(total => total.fixes() < off.fixes())
    and not totals.any(total => total.fixes() < off.fixes() and total.qualifies())
}

fn trial_of(samples: [Sample], favor: Favor, off: Total, totals: [Total]) -> Outcome? {
  proved require off.filter == no_filter and off.outcomes.all(it => it.swallowed.is_empty())
  proved require every total in totals { is_measured_against(total.outcomes, off.outcomes) }
  claim (result is none) == (samples.size < 2)
  claim if result is some(trial) {
    trial == Outcome(samples[samples.size - 1], trial.filter)
      and is_advised_by_first(samples.size - 1, trial.filter, favor, off, totals)
  }

  if samples.size < 2 { return none }
  last = samples.size - 1
  earlier = best_of(favor, off.of_first(last), totals.map(total => total.of_first(last)))
  Outcome(samples[last], earlier.filter)
}

fn best_of(favor: Favor, off: Total, totals: [Total]) -> Total {
  proved require off.filter == no_filter and off.outcomes.all(it => it.swallowed.is_empty())
  proved require every total in totals { is_measured_against(total.outcomes, off.outcomes) }
  claim is_the_advice(result, favor, off, totals)

  var best = off
  for at, total in totals {
    // No filter is the gentlest and swallows nothing, so it takes fewer fixes to beat it.
    invariant is_the_advice(best, favor, off, totals[..at])

    proof gains_add_up(total.outcomes, off.outcomes)
    if total.is_usable() and is_better(total, best, favor) { best = total }
  }

  best
}

// `off` is the total for no filter, and `totals` has those for the filters that were tried.
pub spec fn is_the_advice(best: Total, favor: Favor, off: Total, totals: [Total]) -> Bool {
  // Nobody is told to change a setting for nothing.
  is_worthwhile =
    best == off or (totals.has(best) and is_open(best) and all_fixes(best) < all_fixes(off))

  is_worthwhile and every other in totals { not is_open(other) or is_as_good(best, other, favor) }
}

// Whether a filter would be the advice, if only the first `count` recordings had been made.
pub spec fn is_advised_by_first(
  count: Size,
  filter: Filter,
  favor: Favor,
  off: Total,
  totals: [Total],
) -> Bool {
  any best: Total {
    best.filter == filter
      and is_the_advice(
        best,
        favor,
        off.of_first(count),
        totals.map(total => total.of_first(count)),
      )
  }
}

pub spec fn none_that_lowers_qualifies(off: Total, totals: [Total]) -> Bool {
  (any total in totals { all_fixes(total) < all_fixes(off) })
    and every total in totals { all_fixes(total) >= all_fixes(off) or not qualifies(total) }
}

// Whether a filter may be advised at all.
pub spec fn is_open(total: Total) -> Bool {
  qualifies(total) and any outcome in total.outcomes { count_meant(outcome) > 0 }
}

// Whether, on every recording, a filter leaves no more to fix than none does, and at least four
// fifths of what was meant needs no retyping.
pub spec fn qualifies(total: Total) -> Bool {
  every outcome in total.outcomes {
    outcome.to_delete + outcome.to_retype <= outcome.unfiltered
      and 5 * (count_meant(outcome) - outcome.to_retype) >= 4 * count_meant(outcome)
  }
}

// `Outcome.new` claims that this is how many letters the labels say were meant.
pub spec fn count_meant(outcome: Outcome) -> Int { outcome.right + outcome.to_retype }

pub spec fn all_fixes(total: Total) -> Int {
  total.outcomes.sum(outcome => outcome.to_delete + outcome.to_retype)
}

pub spec fn all_swallowed(total: Total) -> Int {
  total.outcomes.sum(outcome => outcome.swallowed.size)
}

pub spec fn last_fixes(total: Total) -> Int {
  last = total.outcomes.last() else return 0
  last.to_delete + last.to_retype
}

// Whether `a` leaves less to fix, or as little while swallowing fewer letters, or else is gentler.
// If the newest recording is favored, what's left to fix on that comes before all of those.
pub spec fn is_as_good(a: Total, b: Total, favor: Favor) -> Bool {
  if favor == :newest and last_fixes(a) != last_fixes(b) { return last_fixes(a) < last_fixes(b) }
  if all_fixes(a) != all_fixes(b) { return all_fixes(a) < all_fixes(b) }
  if all_swallowed(a) != all_swallowed(b) { return all_swallowed(a) < all_swallowed(b) }
  is_as_gentle(a.filter, b.filter)
}

pub spec fn is_as_gentle(a: Filter, b: Filter) -> Bool {
  if a.stops_repeats != b.stops_repeats { return b.stops_repeats }
  if a.hold_ms != b.hold_ms { a.hold_ms < b.hold_ms } else { a.delay_ms <= b.delay_ms }
}

fn is_better(a: Total, b: Total, favor: Favor) -> Bool {
  if favor == :newest and a.newest_fixes() != b.newest_fixes() {
    return a.newest_fixes() < b.newest_fixes()
  }

  if a.fixes() != b.fixes() { return a.fixes() < b.fixes() }
  if a.swallowed() != b.swallowed() { return a.swallowed() < b.swallowed() }
  (x, y) = (a.filter, b.filter)
  (x.stops_repeats, x.hold_ms, x.delay_ms) < (y.stops_repeats, y.hold_ms, y.delay_ms)
}

// Whether each outcome's `unfiltered` is what no filter leaves to fix on the same recording.
spec fn is_measured_against(outcomes: [Outcome], off: [Outcome]) -> Bool {
  outcomes.size == off.size
    and every i, outcome in outcomes { outcome.unfiltered == off[i].to_delete + off[i].to_retype }
}

proof fn is_measured(samples: [Sample], filter: Filter) {
  claim is_measured_against(Total(samples, filter).outcomes, Total(samples, no_filter).outcomes)

  prove every sample in samples {
    Outcome(sample, filter).unfiltered == Outcome(sample, no_filter).fixes()
  } by {
    knows_unfiltered(sample, filter)
  }
}

// A filter that's worse on no recording lowers the total by at least what it gains on the newest.
proof fn gains_add_up(outcomes: [Outcome], off: [Outcome]) {
  require is_measured_against(outcomes, off)

  spec last = off.size - 1
  spec gain =
    off.sum(it => it.to_delete + it.to_retype) - outcomes.sum(it => it.to_delete + it.to_retype)
  claim if last >= 0 and outcomes.all(it => it.to_delete + it.to_retype <= it.unfiltered) {
    gain >= outcomes[last].unfiltered - (outcomes[last].to_delete + outcomes[last].to_retype)
  }

  if off.size > 0 { gains_add_up(outcomes[..off.size - 1], off[..off.size - 1]) }
}

proof fn does_no_harm(samples: [Sample], best: Total) {
  require best == Total(samples, best.filter) and (best.filter == no_filter or is_open(best))
  claim every i, sample in samples {
    outcome = best.outcomes[i]
    outcome.fixes() <= Outcome(sample, no_filter).fixes()
      and 5 * outcome.to_retype <= outcome.strokes.count(stroke => sample.intends(stroke))
  }

  claim if best.filter != no_filter {
    any outcome in best.outcomes { not output(outcome.strokes).is_empty() }
  }

  is_measured(samples, best.filter)
}

proof fn compare_picks(even: Total, favoring: Total, off: Total, totals: [Total]) {
  require off.filter == no_filter
  require every total in totals { is_measured_against(total.outcomes, off.outcomes) }
  require is_the_advice(even, :everything, off, totals)
  require is_the_advice(favoring, :newest, off, totals)
  claim last_fixes(favoring) <= last_fixes(even)
  claim (favoring == off) == (even == off)
  claim if off.outcomes.size == 1 { favoring.filter == even.filter }
}
