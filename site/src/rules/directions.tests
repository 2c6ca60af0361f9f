// The filter that someone ends up with, if they follow the directions to the letter.
fn follow(steps: [Direction]) -> Filter {
  var filter = Filter {}
  for step in steps {
    value = step.value else continue
    name = step.text.lower_ascii()
    if name.contains("slow keys") {
      filter.hold_ms = read_time(value)
    } else if name.contains("bounce keys") {
      filter.delay_ms = read_time(value)
    } else if name.contains("ignore repeated") {
      filter.stops_repeats = value.starts_with("on")
    } else if name.contains("repeat") {
      filter.stops_repeats = value == "off"
    } else {
      panic("no computer has the setting {name}")
    }
  }

  filter
}

fn read_time(value: Str) -> Ms {
  time = match value.words().list() {
    ["off"] => 0
    ["on,", "about", ms, "ms"] => ms.to_int() else -1
    ["on,", seconds, "seconds"] =>
      ((seconds.to_float() else -1.0) * 1000.0).round().to_int() else -1
    else => -1
  }

  Ms.of(time) else panic("“{value}” isn't a time")
}

test "following the directions gives exactly the filter, for every one that can be advised" {
  computer = each(Computer.all)
  for filter in computer.filters() { expect follow(directions(computer, filter)) == filter }
}
