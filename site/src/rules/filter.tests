import ./helpers { long_press, tap }
import ./model { Sent, Settings, Touch, presses_of, send }
import ./press { text_of }

fn shown(presses: [Press], filter: Filter) -> Text { text_of(output(replay(presses, filter))) }

test "with no filter, even an instant press with no gap gets through" {
  presses = [tap('a', 0, hold_ms: 0), tap('a', 0, hold_ms: 0), long_press('b', 0, [500, 600])]
  expect shown(presses, no_filter) == "aabbb"
}

test "a press that lasts exactly the minimum hold counts" {
  presses = [tap('a', 0, hold_ms: 49), tap('b', 200, hold_ms: 50)]
  expect shown(presses, Filter { hold_ms: 50 }) == "b"
}

test "the repeat delay runs from the release, and only for the same key" {
  presses = [tap('l', 0), tap('l', 199), tap('o', 300), tap('o', 500)]
  expect shown(presses, Filter { delay_ms: 100 }) == "loo"
  expect replay(presses, Filter { delay_ms: 100 })[1].block == :too_soon(99)
}

test "a bounce is caught though a neighbor was brushed in between" {
  presses = [tap('e', 0), tap('r', 60, hold_ms: 20), tap('e', 130)]
  expect shown(presses, Filter { delay_ms: 50 }) == "er"
}

test "a press that is filtered out still starts the delay again" {
  expect shown([tap('a', 0), tap('a', 140), tap('a', 280)], Filter { delay_ms: 50 }) == "a"
  stutter = [tap('a', 0, hold_ms: 10), tap('a', 30)]
  expect shown(stutter, Filter { hold_ms: 30, delay_ms: 50 }) == ""
}

test "a held key's repeats can be stopped, cut short, or lost with the press" {
  held = [long_press('m', 110, [500, 540, 580])]
  expect shown(held, Filter { stops_repeats: true }) == "m"
  expect shown(held, Filter { hold_ms: 60 }) == "mmm"
  expect shown([tap('m', 0), held[0]], Filter { delay_ms: 50 }) == "m"
}

test "each blocked letter of a held key has its own place and reason" {
  presses = [tap('m', 0), long_press('m', 110, [500, 580]), long_press('n', 900, [500, 580])]
  strokes = replay(presses, Filter { hold_ms: 60, delay_ms: 50 })
  expect strokes.map(it => "{it.at}.{it.nth}").join(" ") == "0.0 1.0 1.1 1.2 2.0 2.1 2.2"
  expect strokes.map(it => it.block)
    == [none, :too_soon(10), :too_soon(10), :too_soon(10), none, none, :too_brief]
  expect replay(presses[2..], Filter { stops_repeats: true })[1].block == :repeat_stopped
}

test "a replay agrees with the plain filter" (touches: List<Touch>, settings: Settings) {
  (presses, filter) = (presses_of(touches), settings.filter())
  replayed = replay(presses, filter)
    .map(it => Sent { at: it.at, letter: it.letter, nth: it.nth, gets_through: it.passes() })

  expect replayed == send(presses, filter)
}
