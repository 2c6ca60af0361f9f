// Real computers offer only some filters. Rounding the advice to the nearest one on offer could
// swallow most of someone's typing, so each computer gets a recommendation from its own choices.
import ./filter { Filter }
import ./press { Ms }
import ./recommend { all_filters, hold_choices, pairs }

pub table Computer | title: Str {
  windows          | "Windows"
  mac              | "Mac"
  linux            | "Linux"
}

const windows_holds: List<Ms> = [0, 300, 500, 700, 1000]
const windows_delays: List<Ms> = [500, 700, 1000]

pub fn Computer.filters(self) -> List<Filter> {
  match self {
    // Windows can't combine its repeat delay with either of the other settings.
    :windows => without_delay(windows_holds) + pairs([0], windows_delays)
    :mac => without_delay(hold_choices)
    :linux => all_filters
  }
}

fn without_delay(holds: [Ms]) -> List<Filter> {
  pairs(holds, [0]) + pairs(holds, [0], stops_repeats: true)
}
