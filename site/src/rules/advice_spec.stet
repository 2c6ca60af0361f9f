// What the advice has to be. A function here that shares its name with one in total.stet or
// choose.stet is the check on it. They're written apart on purpose, so that no slip changes both.
//
// `off` is the total for no filter, and `totals` has those for the filters that were tried.
import ./choose { Favor }
import ./filter { Filter }
import ./outcome { Outcome }
import ./sample { Sample }
import ./total { Total }

// No day is sacrificed to the others. On each, the filter is never worse than no filtering, and
// nobody has to retype more than one in five of the letters that they meant.
pub spec fn does_no_harm(total: Total, off: Total, samples: [Sample]) -> Bool {
  every i, sample in samples {
    (outcome, unfiltered) = (total.outcomes[i], off.outcomes[i])
    outcome.to_delete + outcome.to_retype <= unfiltered.to_delete + unfiltered.to_retype
      and 5 * outcome.to_retype <= outcome.strokes.count(stroke => sample.intends(stroke))
  }
}

pub spec fn is_the_advice(best: Total, favor: Favor, off: Total, totals: [Total]) -> Bool {
  // Nobody is told to change a setting for nothing.
  is_worthwhile = best == off or (totals.has(best) and is_usable(best) and fixes(best) < fixes(off))

  is_worthwhile and every other in totals { not is_usable(other) or is_as_good(best, other, favor) }
}

// Whether a filter would be the advice, if only the first `count` recordings had been made.
pub spec fn is_advised_by_first(
  count: Size,
  filter: Filter,
  favor: Favor,
  off: Total,
  totals: [Total],
) -> Bool {
  any best: Total {
    best.filter == filter
      and is_the_advice(
        best,
        favor,
        off.of_first(count),
        totals.map(total => total.of_first(count)),
      )
  }
}

// Whether filters lower the total of several recordings, but none of those qualifies.
pub spec fn none_suits_all(off: Total, totals: [Total]) -> Bool {
  off.outcomes.size > 1
    and (any total in totals { fixes(total) < fixes(off) })
    and every total in totals { fixes(total) >= fixes(off) or not qualifies(total) }
}

// Whether a filter may be advised at all.
pub spec fn is_usable(total: Total) -> Bool {
  qualifies(total) and any outcome in total.outcomes { count_meant(outcome) > 0 }
}

// Whether, on every recording, a filter leaves no more to fix than none does, and at least four
// fifths of what was meant needs no retyping.
pub spec fn qualifies(total: Total) -> Bool {
  every outcome in total.outcomes {
    outcome.to_delete + outcome.to_retype <= outcome.unfiltered
      and 5 * (count_meant(outcome) - outcome.to_retype) >= 4 * count_meant(outcome)
  }
}

// `Outcome.new` claims that this is how many letters the labels say were meant.
pub spec fn count_meant(outcome: Outcome) -> Int { outcome.right + outcome.to_retype }

pub spec fn fixes(total: Total) -> Int {
  total.outcomes.sum(outcome => outcome.to_delete + outcome.to_retype)
}

pub spec fn swallowed(total: Total) -> Int { total.outcomes.sum(outcome => outcome.swallowed.size) }

pub spec fn newest_fixes(total: Total) -> Int {
  last = total.outcomes.last() else return 0
  last.to_delete + last.to_retype
}

// Whether `a` leaves less to fix, or as little while swallowing fewer letters, or else is gentler.
// If the newest recording is favored, what's left to fix on that comes before all of those.
// This is the check on `is_better`.
pub spec fn is_as_good(a: Total, b: Total, favor: Favor) -> Bool {
  if favor == :newest and newest_fixes(a) != newest_fixes(b) {
    return newest_fixes(a) < newest_fixes(b)
  }

  if fixes(a) != fixes(b) { return fixes(a) < fixes(b) }
  if swallowed(a) != swallowed(b) { return swallowed(a) < swallowed(b) }
  is_as_gentle(a.filter, b.filter)
}

pub spec fn is_as_gentle(a: Filter, b: Filter) -> Bool {
  if a.stops_repeats != b.stops_repeats { return b.stops_repeats }
  if a.hold_ms != b.hold_ms { a.hold_ms < b.hold_ms } else { a.delay_ms <= b.delay_ms }
}
