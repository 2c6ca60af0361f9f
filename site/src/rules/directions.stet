// How to get just one filter on each kind of computer. Every setting is given, since the person may
// have followed other directions before.
import ./computers { Computer }
import ./filter { Filter, no_filter }
import ./press { Ms }

// One thing to do. If it's a setting, `value` is what to set it to.
pub data Direction { text: Text, value: Text? = none }

pub fn directions(computer: Computer, filter: Filter) -> List<Direction> {
  match computer {
    :windows => on_windows(filter)
    :mac => on_mac(filter)
    :linux => on_linux(filter)
  }
}

fn on_windows(filter: Filter) -> List<Direction> {
  repeats = if filter.stops_repeats { "on, ignoring all repeats" } else { "off" }
  var steps: List<Direction> = [
    Direction { text: "Open Settings, then Accessibility, then Keyboard." },
    Direction {
      text: "Open Filter keys, and turn it {if filter == no_filter { "off" } else { "on" }}.",
    },
    Direction { text: "Ignore quick keystrokes (slow keys)", value: in_seconds(filter.hold_ms) },
    Direction {
      text: "Ignore unintended keystrokes (bounce keys)",
      value: in_seconds(filter.delay_ms),
    },
    Direction { text: "Ignore repeated keystrokes (repeat keys)", value: repeats },
  ]
  if not filter.stops_repeats { steps.push(Direction { text: "That turns key repeat on." }) }
  steps
}

fn on_mac(filter: Filter) -> List<Direction> {
  var steps: List<Direction> = [
    Direction { text: "Open System Settings, then Accessibility, then Keyboard." },
    Direction { text: "Slow Keys", value: roughly(filter.hold_ms) },
  ]
  if filter.hold_ms > 0 {
    steps.push(Direction {
      text: "Its Acceptance Delay slider has no numbers, so click very near the short end.",
    })
  }

  steps.push(Direction {
    text: "In the main Keyboard settings, key repeat rate",
    value: key_repeat(filter),
  })

  steps
}

fn on_linux(filter: Filter) -> List<Direction> {
  [
    Direction { text: "Open Settings, then Accessibility, then Typing." },
    Direction { text: "Slow Keys", value: roughly(filter.hold_ms) },
    Direction { text: "Bounce Keys", value: roughly(filter.delay_ms) },
    Direction { text: "Repeat Keys", value: key_repeat(filter) },
  ]
}

fn key_repeat(filter: Filter) -> Text {
  if filter.stops_repeats { "off" } else { "on" }
}

fn roughly(time_ms: Ms) -> Text {
  if time_ms == 0 { "off" } else { "on, about {time_ms} ms" }
}

fn in_seconds(time_ms: Ms) -> Text {
  if time_ms == 0 { "off" } else { "on, {(F64(time_ms) / 1000.0).to_fixed(1)} seconds" }
}
