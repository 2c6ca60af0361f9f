// Chooses the filter that leaves the least to fix, of those that a person could type through.
import ./filter { Filter, no_filter, output }
import ./outcome { Outcome }
import ./press { Ms }
import ./sample { Sample }

pub const hold_choices: List<Ms> = [0, 30, 50, 70, 100, 150, 200, 300]
pub const delay_choices: List<Ms> = [0, 50, 100, 150, 200, 300, 500]

// Every filter that the page tries.
pub const all_filters =
  pairs(hold_choices, delay_choices) + pairs(hold_choices, delay_choices, stops_repeats: true)

pub fn pairs(holds: [Ms], delays: [Ms], stops_repeats: Bool = false) -> List<Filter> {
  holds.flat_map(hold_ms => delays.map(delay_ms => Filter { hold_ms, delay_ms, stops_repeats }))
}

pub fn recommend(sample: Sample, filters: [Filter]) -> Outcome {
  // Its figures and its swallowed letters are those of its own filter, on this sample.
  claim result == Outcome(sample, result.filter)
  claim result.filter == no_filter or filters.has(result.filter)

  // It's never worse than no filtering, and nobody is told to change a setting for nothing.
  claim result.fixes() <= Outcome(sample, no_filter).fixes()
  claim result.filter == no_filter or result.fixes() < Outcome(sample, no_filter).fixes()

  // Nobody has to retype more than one in five of the letters that they meant.
  claim 5 * result.to_retype <= result.strokes.count(stroke => sample.intends(stroke))

  // Nobody is left unable to type.
  claim if result.filter != no_filter {
    spares_most(sample, result) and not output(result.strokes).is_empty()
  }

  // No other such filter leaves less to fix, or as little while swallowing fewer letters.
  claim every filter in filters {
    other = Outcome(sample, filter)
    not spares_most(sample, other)
      or result.fixes() < other.fixes()
      or (result.fixes() == other.fixes() and result.swallowed.size <= other.swallowed.size)
  }

  // Of those that are just as good, it's the gentlest, whatever order they came in.
  claim every filter in filters {
    other = Outcome(sample, filter)
    if spares_most(sample, other)
        and result.fixes() == other.fixes()
        and result.swallowed.size == other.swallowed.size {
      is_as_gentle(result.filter, filter)
    }
  }

  var best = Outcome(sample, no_filter)
  spec unfiltered = best.fixes()
  for filter in filters {
    // No filter is the gentlest and swallows nothing, so it takes fewer fixes to beat it.
    invariant best.fixes() < unfiltered
      or (best.fixes() == unfiltered and best.filter == no_filter and best.swallowed.is_empty())

    outcome = Outcome(sample, filter)
    if outcome.is_usable() and is_better(outcome, best) { best = outcome }
  }

  best
}

// Whether something was meant, and at least four fifths of it needs no retyping.
pub spec fn spares_most(sample: Sample, outcome: Outcome) -> Bool {
  meant = outcome.strokes.count(stroke => sample.intends(stroke))
  meant > 0 and 5 * (meant - outcome.to_retype) >= 4 * meant
}

pub spec fn is_as_gentle(a: Filter, b: Filter) -> Bool {
  if a.stops_repeats != b.stops_repeats { return b.stops_repeats }
  if a.hold_ms != b.hold_ms { a.hold_ms < b.hold_ms } else { a.delay_ms <= b.delay_ms }
}

fn is_better(a: Outcome, b: Outcome) -> Bool {
  if a.fixes() != b.fixes() { return a.fixes() < b.fixes() }
  if a.swallowed.size != b.swallowed.size { return a.swallowed.size < b.swallowed.size }
  (x, y) = (a.filter, b.filter)
  (x.stops_repeats, x.hold_ms, x.delay_ms) < (y.stops_repeats, y.hold_ms, y.delay_ms)
}
