// The settings that the page tries.
import ./filter { Filter }
import ./press { Ms }

pub const hold_choices: List<Ms> = [0, 30, 50, 70, 100, 150, 200, 300]
pub const delay_choices: List<Ms> = [0, 50, 100, 150, 200, 300, 500]

// Every filter that the page tries.
pub const all_filters =
  pairs(hold_choices, delay_choices) + pairs(hold_choices, delay_choices, stops_repeats: true)

pub fn pairs(holds: [Ms], delays: [Ms], stops_repeats: Bool = false) -> List<Filter> {
  holds.flat_map(hold_ms => delays.map(delay_ms => Filter { hold_ms, delay_ms, stops_repeats }))
}
