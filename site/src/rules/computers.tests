import ./helpers { tap }

// The hold, the delay, and a star if held keys type once.
fn choices(computer: Computer) -> Text {
  computer.filters()
    .map(it => "{it.hold_ms}/{it.delay_ms}" + if it.stops_repeats { "*" } else { "" })
    .join(" ")
}

expect choices(:windows)
  == "0/0 300/0 500/0 700/0 1000/0 0/0* 300/0* 500/0* 700/0* 1000/0* 0/500 0/700 0/1000"

expect choices(:mac)
  == "0/0 30/0 50/0 70/0 100/0 150/0 200/0 300/0 0/0* 30/0* 50/0* 70/0* 100/0* 150/0* 200/0* 300/0*"

expect Computer.linux.filters().size == 112

// Each meant press lasts `meant_ms`, and a brush lasts 180 ms.
fn advised_hold(computer: Computer, meant_ms: Ms) -> Ms {
  presses = [
    tap('t', 0, hold_ms: meant_ms),
    tap('r', 50, hold_ms: 180),
    tap('e', 900, hold_ms: meant_ms),
  ]
  computer.advice([Sample("te", presses)]).best(:everything).filter.hold_ms
}

test "a hold that Windows lacks gives way to its next one, unless that would swallow the typing" {
  expect Computer.all.map(computer => advised_hold(computer, 400)) == [300, 200, 200]
  expect Computer.all.map(computer => advised_hold(computer, 250)) == [0, 200, 200]
}
