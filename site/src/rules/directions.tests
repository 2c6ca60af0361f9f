// The filter that someone ends up with, if they follow the directions to the letter. Any setting
// that isn't given stays as it was. Only Windows has a main switch, and so can have it off.
fn follow(steps: [Direction], before: Filter, was_switched_on: Bool) -> Filter {
  var filter = before, is_switched_on = was_switched_on
  for step in steps {
    if step.text.contains("Filter keys") { is_switched_on = step.text.ends_with("turn it on.") }
    value = step.value else continue
    name = step.text.lower_ascii()
    if name.contains("slow keys") {
      filter.hold_ms = read_time(value)
    } else if name.contains("bounce keys") {
      filter.delay_ms = read_time(value)
    } else if name.contains("ignore repeated") {
      filter.stops_repeats = read_switch(value) else filter.stops_repeats
    } else if name.contains("repeat") {
      filter.stops_repeats = read_switch(value).map(is_on => not is_on) else filter.stops_repeats
    } else {
      panic("no computer has the setting {name}")
    }
  }

  if is_switched_on { filter } else { Filter {} }
}

fn read_switch(value: Str) -> Bool? {
  if value.starts_with("on") { true } else if value == "off" { false } else { none }
}

fn read_time(value: Str) -> Ms {
  time = match value.words().list() {
    ["off"] => 0
    ["on,", "about", ms, "ms"] => ms.to_int() else -1
    ["on,", seconds, "seconds"] =>
      ((seconds.to_float() else -1.0) * 1000.0).round().to_int() else -1
    else => -1
  }

  Ms.of(time) else panic("“{value}” isn't a time")
}

test "following the directions gives exactly the filter, whichever was set before" {
  computer = each(Computer.all)
  was_switched_on = computer != :windows or each(true, false)
  for filter in computer.filters() {
    steps = directions(computer, filter)
    for before in computer.filters() { expect follow(steps, before, was_switched_on) == filter }
  }
}
