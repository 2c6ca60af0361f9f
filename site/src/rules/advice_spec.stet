// What the advice has to be, for the claims.
import ./choose { Favor }
import ./filter { Filter }
import ./outcome { Outcome }
import ./total { Total }

// `off` is the total for no filter, and `totals` has those for the filters that were tried.
pub spec fn is_the_advice(best: Total, favor: Favor, off: Total, totals: [Total]) -> Bool {
  // Nobody is told to change a setting for nothing.
  is_worthwhile =
    best == off or (totals.has(best) and is_open(best) and all_fixes(best) < all_fixes(off))

  is_worthwhile and every other in totals { not is_open(other) or is_as_good(best, other, favor) }
}

// Whether a filter would be the advice, if only the first `count` recordings had been made.
pub spec fn is_advised_by_first(
  count: Size,
  filter: Filter,
  favor: Favor,
  off: Total,
  totals: [Total],
) -> Bool {
  any best: Total {
    best.filter == filter
      and is_the_advice(
        best,
        favor,
        off.of_first(count),
        totals.map(total => total.of_first(count)),
      )
  }
}

pub spec fn none_that_lowers_qualifies(off: Total, totals: [Total]) -> Bool {
  (any total in totals { all_fixes(total) < all_fixes(off) })
    and every total in totals { all_fixes(total) >= all_fixes(off) or not qualifies(total) }
}

// Whether a filter may be advised at all.
pub spec fn is_open(total: Total) -> Bool {
  qualifies(total) and any outcome in total.outcomes { count_meant(outcome) > 0 }
}

// Whether, on every recording, a filter leaves no more to fix than none does, and at least four
// fifths of what was meant needs no retyping.
pub spec fn qualifies(total: Total) -> Bool {
  every outcome in total.outcomes {
    outcome.to_delete + outcome.to_retype <= outcome.unfiltered
      and 5 * (count_meant(outcome) - outcome.to_retype) >= 4 * count_meant(outcome)
  }
}

// `Outcome.new` claims that this is how many letters the labels say were meant.
pub spec fn count_meant(outcome: Outcome) -> Int { outcome.right + outcome.to_retype }

pub spec fn all_fixes(total: Total) -> Int {
  total.outcomes.sum(outcome => outcome.to_delete + outcome.to_retype)
}

pub spec fn all_swallowed(total: Total) -> Int {
  total.outcomes.sum(outcome => outcome.swallowed.size)
}

pub spec fn last_fixes(total: Total) -> Int {
  last = total.outcomes.last() else return 0
  last.to_delete + last.to_retype
}

// Whether `a` leaves less to fix, or as little while swallowing fewer letters, or else is gentler.
// If the newest recording is favored, what's left to fix on that comes before all of those.
pub spec fn is_as_good(a: Total, b: Total, favor: Favor) -> Bool {
  if favor == :newest and last_fixes(a) != last_fixes(b) { return last_fixes(a) < last_fixes(b) }
  if all_fixes(a) != all_fixes(b) { return all_fixes(a) < all_fixes(b) }
  if all_swallowed(a) != all_swallowed(b) { return all_swallowed(a) < all_swallowed(b) }
  is_as_gentle(a.filter, b.filter)
}

pub spec fn is_as_gentle(a: Filter, b: Filter) -> Bool {
  if a.stops_repeats != b.stops_repeats { return b.stops_repeats }
  if a.hold_ms != b.hold_ms { a.hold_ms < b.hold_ms } else { a.delay_ms <= b.delay_ms }
}
