// Real computers offer only some filters. Rounding the advice to the nearest one on offer could
// swallow most of someone's typing, so each computer gets a recommendation from its own choices.
import json { Json }
import ./advice_spec { does_no_harm }
import ./choices { all_filters, hold_choices, pairs }
import ./choose { Favor }
import ./filter { Filter, no_filter }
import ./outcome { Outcome }
import ./press { Ms }
import ./recommend { Recommendation, recommend }
import ./sample { Sample }
import ./total { Total }

pub table Computer | title: Str {
  windows          | "Windows"
  mac              | "Mac"
  linux            | "Linux"
}

pub Computer is Json

const windows_holds: List<Ms> = [0, 300, 500, 700, 1000]
const windows_delays: List<Ms> = [500, 700, 1000]

// Whether a computer's settings can be made to give this filter.
pub spec fn offers(computer: Computer, filter: Filter) -> Bool {
  match computer {
    :windows if filter.delay_ms == 0 => filter.hold_ms is 0 | 300 | 500 | 700 | 1000
    :windows =>
      filter.delay_ms is 500 | 700 | 1000 and filter.hold_ms == 0 and not filter.stops_repeats
    :mac => filter.delay_ms == 0
    :linux => true
  }
}

pub fn Computer.advice(self, samples: [Sample]) -> Recommendation {
  // Nobody is sent looking for a setting that their computer doesn't have.
  claim every favor: Favor { offers(self, result.best(favor).filter) }

  // It has its own filter's swallowed letters, for every recording.
  claim every favor: Favor {
    result.best(favor) == Total(samples, result.best(favor).filter)
  }

  // No recording is left worse off, or with over a fifth to retype.
  claim every favor: Favor {
    does_no_harm(result.best(favor), Total(samples, no_filter), samples)
  }

  // Favoring the newest recording never leaves more to fix on it.
  claim if samples.last() is some(newest) {
    Outcome(newest, result.best(:newest).filter).fixes()
      <= Outcome(newest, result.best(:everything).filter).fixes()
  }

  recommend(samples, @filters())
}

pub fn Computer.filters(self) -> List<Filter> {
  claim every filter in result { offers(self, filter) }

  match self {
    // Windows can't combine its repeat delay with either of the other settings.
    :windows => without_delay(windows_holds) + pairs([0], windows_delays)
    :mac => without_delay(hold_choices)
    :linux => all_filters
  }
}

fn without_delay(holds: [Ms]) -> List<Filter> {
  pairs(holds, [0]) + pairs(holds, [0], stops_repeats: true)
}
