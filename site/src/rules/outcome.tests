import ./helpers { tap }
import ./label { Label }
import ./model { Settings, Touch, labels_of, lost, presses_of }
import ./press { text_of }
import ./script { perform }

// What reaches the screen, how many letters to delete and to retype, and what was swallowed.
fn summary(sample: Sample, filter: Filter) -> (Text, Int, Int, Text) {
  outcome = Outcome(sample, filter)
  swallowed = text_of(outcome.swallowed.map(stroke => stroke.letter))
  (text_of(output(outcome.strokes)), outcome.to_delete, outcome.to_retype, swallowed)
}

test "each setting removes its own kind of stray, at its own price" {
  sample = Sample("good tea", perform("g+ood t[r]e'a*"))
  expect summary(sample, no_filter) == ("ggood treaaaaa", 6, 0, "")
  expect summary(sample, Filter { hold_ms: 50 }) == ("ggood taaaa", 4, 1, "e")
  expect summary(sample, Filter { delay_ms: 100 }) == ("good treaaaaa", 5, 0, "")
  expect summary(sample, Filter { delay_ms: 500 }) == ("god treaaaaa", 5, 1, "o")
  expect summary(sample, Filter { stops_repeats: true }) == ("ggood trea", 2, 0, "")
}

test "a swallowed letter is listed even when its bounce stands in for it" {
  sample = Sample("a", [tap('a', 0, hold_ms: 20), tap('a', 50)])
  expect summary(sample, Filter { hold_ms: 50 }) == ("a", 0, 0, "a")
}

test "a correction changes what counts as intended" {
  var corrections = Map<Size, Label>()
  corrections[2] = :meant
  sample = Sample("to", perform("to+"), corrections)
  expect summary(sample, no_filter) == ("too", 0, 0, "")
  expect summary(sample, Filter { delay_ms: 100 }) == ("to", 0, 1, "o")
}

expect summary(Sample("tea", []), Filter { hold_ms: 50 }) == ("", 0, 0, "")

test "a letter of the passage that was never typed isn't counted" {
  expect summary(Sample("a good day", perform("a god dy")), no_filter) == ("a god dy", 0, 0, "")
}

test "the swallowed letters are those that the plain filter loses" (
  touches: List<Touch>,
  settings: Settings,
) {
  outcome = Outcome(Sample("sad", presses_of(touches), labels_of(touches)), settings.filter())
  expect outcome.swallowed.map(it => (Int(it.at), it.letter, Int(it.nth)))
    == lost(touches, settings.filter()).map(it => (it.at, it.letter, it.nth))
}
