// The advice for a person's recordings, and what's promised of it. choose.stet does the choosing.
import ./advice_proofs {
  compare_picks, is_baseline, is_measured, is_measured_against, usable_is_harmless,
}
import ./advice_spec { does_no_harm, is_advised_by_first, is_the_advice }
import ./choose { Favor, best_of, trial_of }
import ./filter { Filter, no_filter, output }
import ./outcome { Outcome }
import ./sample { Sample }
import ./total { Total }

// It has the advice for either favor, so that changing that replays nothing.
pub type Recommendation {
  // What each of the filters that were tried would do.
  pub readonly totals: List<Total>,
  // Whether filters lower the total of several recordings, but none of those qualifies.
  pub readonly none_suits_all: Bool,
  for_everything: Pick,
  for_newest: Pick,
}

type Pick { best: Total, trial: Outcome? }

pub fn Recommendation.best(self, favor: Favor) -> read Total {
  if favor == :newest { @for_newest.best } else { @for_everything.best }
}

// With fewer than two recordings, there's none.
pub fn Recommendation.trial(self, favor: Favor) -> read Outcome? {
  if favor == :newest { @for_newest.trial } else { @for_everything.trial }
}

pub fn recommend(samples: [Sample], filters: [Filter]) -> Recommendation {
  spec unfiltered = Total(samples, no_filter)

  // Its figures and its swallowed letters are those of its own filter, on these samples.
  claim result.totals == filters.map(filter => Total(samples, filter))
  claim every favor: Favor {
    best = result.best(favor)
    best == Total(samples, best.filter) and (best.filter == no_filter or filters.has(best.filter))
  }

  claim every favor: Favor {
    is_the_advice(result.best(favor), favor, unfiltered, result.totals)
  }

  // No recording is left worse off, or with over a fifth to retype.
  claim every favor: Favor { does_no_harm(result.best(favor), unfiltered, samples) }

  // Nobody is left unable to type.
  claim every favor: Favor {
    if result.best(favor).filter != no_filter {
      any outcome in result.best(favor).outcomes { not output(outcome.strokes).is_empty() }
    }
  }

  // Favoring the newest recording never leaves more to fix on it, and does nothing if it's alone.
  claim if samples.last() is some(newest) {
    Outcome(newest, result.best(:newest).filter).fixes()
      <= Outcome(newest, result.best(:everything).filter).fixes()
  }

  claim if samples.size == 1 { result.best(:newest) == result.best(:everything) }

  // It never takes away a filter that helps, or finds one where there was none.
  claim (result.best(:newest).filter == no_filter) == (result.best(:everything).filter == no_filter)

  claim result.none_suits_all == advice_spec.none_suits_all(unfiltered, result.totals)

  // The trial's filter is chosen without the recording that it's tried on.
  claim every favor: Favor { (result.trial(favor) is none) == (samples.size < 2) }
  claim every favor: Favor {
    if result.trial(favor) is some(trial) {
      trial == Outcome(samples[samples.size - 1], trial.filter)
        and is_advised_by_first(samples.size - 1, trial.filter, favor, unfiltered, result.totals)
    }
  }

  off = Total(samples, no_filter)
  totals = filters.map(filter => Total(samples, filter))
  prove every k, filter in filters { is_measured_against(totals[k].outcomes, off.outcomes) } by {
    is_measured(samples, filter)
  }

  for_everything = pick(samples, :everything, off, totals)
  for_newest = pick(samples, :newest, off, totals)
  proof usable_is_harmless(samples, for_everything.best)
  proof usable_is_harmless(samples, for_newest.best)
  proof compare_picks(for_everything.best, for_newest.best, off, totals)
  none_suits_all = choose.none_suits_all(off, totals)
  Recommendation { totals, none_suits_all, for_everything, for_newest }
}

fn pick(samples: [Sample], favor: Favor, off: Total, totals: [Total]) -> Pick {
  proved require is_baseline(off, totals)

  Pick { best: best_of(favor, off, totals), trial: trial_of(samples, favor, off, totals) }
}
