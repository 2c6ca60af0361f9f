// Chooses the filter that leaves the least to fix, of those that a person could type through.
import ./filter { Filter, no_filter, output }
import ./outcome { Outcome }
import ./press { Ms }
import ./sample { Sample }
import ./total { Total }

pub const hold_choices: List<Ms> = [0, 30, 50, 70, 100, 150, 200, 300]
pub const delay_choices: List<Ms> = [0, 50, 100, 150, 200, 300, 500]

// Every filter that the page tries.
pub const all_filters =
  pairs(hold_choices, delay_choices) + pairs(hold_choices, delay_choices, stops_repeats: true)

pub fn pairs(holds: [Ms], delays: [Ms], stops_repeats: Bool = false) -> List<Filter> {
  holds.flat_map(hold_ms => delays.map(delay_ms => Filter { hold_ms, delay_ms, stops_repeats }))
}

pub type Recommendation {
  // What each of the filters that were tried would do.
  pub readonly totals: List<Total>,
  pub readonly best: Total,
  // Whether filters lower the total of several recordings, but none of those qualifies.
  pub readonly none_suits_all: Bool,
  // How the advice from all but the last recording does on the last.
  pub readonly trial: Outcome?,
}

pub fn recommend(samples: [Sample], filters: [Filter]) -> Recommendation {
  spec advised = result.best.filter
  claim is_the_advice(advised, samples, filters)

  // Its figures and its swallowed letters are those of its own filter, on these samples.
  claim result.best == Total(samples, advised)
  claim result.totals == filters.map(filter => Total(samples, filter))

  // No day is sacrificed to the others. On each, it's never worse than no filtering, and nobody has
  // to retype more than one in five of the letters that they meant.
  claim every sample in samples {
    outcome = Outcome(sample, advised)
    outcome.fixes() <= Outcome(sample, no_filter).fixes()
      and 5 * outcome.to_retype <= outcome.strokes.count(stroke => sample.intends(stroke))
  }

  // Nobody is left unable to type.
  claim if advised != no_filter {
    any sample in samples { not output(Outcome(sample, advised).strokes).is_empty() }
  }

  claim result.none_suits_all
    == (samples.size > 1
      and (any filter in filters { lowers_total(samples, filter) })
      and not (any filter in filters {
        lowers_total(samples, filter) and qualifies(samples, filter)
      }))

  // The trial's filter is chosen without the recording that it's tried on.
  claim (result.trial is none) == (samples.size < 2)
  claim if result.trial is some(trial) {
    last = samples.size - 1
    is_the_advice(trial.filter, samples[..last], filters)
      and trial == Outcome(samples[last], trial.filter)
  }

  totals = filters.map(filter => Total(samples, filter))
  Recommendation {
    best: best_of(samples, totals),
    none_suits_all: samples.size > 1
      and totals.any(total => total.is_lower())
      and not totals.any(total => total.is_lower() and total.qualifies()),
    trial: trial_of(samples, totals),
    totals,
  }
}

fn trial_of(samples: [Sample], totals: [Total]) -> Outcome? {
  if samples.size < 2 { return none }
  last = samples.size - 1
  earlier = best_of(samples[..last], totals.map(total => total.of_first(last)))
  Outcome(samples[last], earlier.filter)
}

fn best_of(samples: [Sample], totals: [Total]) -> Total {
  var best = Total(samples, no_filter)
  for total in totals {
    if total.is_usable() and is_better(total, best) { best = total }
  }

  best
}

pub spec fn is_the_advice(advised: Filter, samples: [Sample], filters: [Filter]) -> Bool {
  // Nobody is told to change a setting for nothing.
  is_worthwhile = advised == no_filter
    or (filters.has(advised) and is_open(samples, advised) and lowers_total(samples, advised))

  is_worthwhile and every other in filters {
    if is_open(samples, other) { is_as_good(samples, advised, other) }
  }
}

// Whether a filter may be advised at all.
pub spec fn is_open(samples: [Sample], filter: Filter) -> Bool {
  qualifies(samples, filter) and any sample in samples { count_meant(sample, filter) > 0 }
}

// Whether, on every recording, a filter leaves no more to fix than none does, and at least four
// fifths of what was meant needs no retyping.
pub spec fn qualifies(samples: [Sample], filter: Filter) -> Bool {
  every sample in samples {
    (outcome, meant) = (Outcome(sample, filter), count_meant(sample, filter))
    outcome.fixes() <= Outcome(sample, no_filter).fixes()
      and 5 * (meant - outcome.to_retype) >= 4 * meant
  }
}

pub spec fn count_meant(sample: Sample, filter: Filter) -> Int {
  Outcome(sample, filter).strokes.count(stroke => sample.intends(stroke))
}

pub spec fn all_fixes(samples: [Sample], filter: Filter) -> Int {
  samples.sum(sample => Outcome(sample, filter).fixes())
}

pub spec fn all_swallowed(samples: [Sample], filter: Filter) -> Int {
  samples.sum(sample => Outcome(sample, filter).swallowed.size)
}

pub spec fn lowers_total(samples: [Sample], filter: Filter) -> Bool {
  all_fixes(samples, filter) < all_fixes(samples, no_filter)
}

// Whether `a` leaves less to fix, or as little while swallowing fewer letters, or else is gentler.
pub spec fn is_as_good(samples: [Sample], a: Filter, b: Filter) -> Bool {
  if all_fixes(samples, a) != all_fixes(samples, b) {
    return all_fixes(samples, a) < all_fixes(samples, b)
  }

  if all_swallowed(samples, a) != all_swallowed(samples, b) {
    return all_swallowed(samples, a) < all_swallowed(samples, b)
  }

  is_as_gentle(a, b)
}

pub spec fn is_as_gentle(a: Filter, b: Filter) -> Bool {
  if a.stops_repeats != b.stops_repeats { return b.stops_repeats }
  if a.hold_ms != b.hold_ms { a.hold_ms < b.hold_ms } else { a.delay_ms <= b.delay_ms }
}

fn is_better(a: Total, b: Total) -> Bool {
  if a.fixes() != b.fixes() { return a.fixes() < b.fixes() }
  if a.swallowed() != b.swallowed() { return a.swallowed() < b.swallowed() }
  (x, y) = (a.filter, b.filter)
  (x.stops_repeats, x.hold_ms, x.delay_ms) < (y.stops_repeats, y.hold_ms, y.delay_ms)
}
