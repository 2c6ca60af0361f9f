import ./align { align }
import ./helpers { long_press, tap }
import ./passages { Passage }
import ./press { chars_of }
import ./script { perform }

fn labels(passage: Str, presses: [Press]) -> List<Label> {
  letters = chars_of(passage)
  guess_labels(letters, presses, align(letters, presses))
}

// The presses that aren't plainly meant, each as its position and its label.
fn flagged(passage: Str, script: Str) -> List<Text> {
  var found = List<Text>()
  for at, label in labels(passage, perform(script)) {
    if label != :meant { found.push("{at} {label.name}") }
  }

  found
}

expect flagged("coffee", "coffee") == []
expect flagged("coffee", "") == []
expect flagged("coffee", "COFF") == []
expect flagged("a good day", "a god day") == []
expect flagged("tea", "te+a") == ["2 bounce"]
expect flagged("tea", "t[r]ea") == ["1 brush"]
expect flagged("tea", "te*a") == ["1 held"]
expect flagged("tea", "tma") == ["1 slip"]

test "three slips in one run are deliberate typing, before, within or after the passage" {
  expect flagged("tea", "teapo") == ["3 slip", "4 slip"]
  expect flagged("tea", each("pomtea", "tpomea", "teapot")) == []
  expect flagged("tea", "teapo*t") == ["4 held"]
}

test "a run's bounces and brushes keep their labels, and neither count toward it nor end it" {
  expect flagged("tea", "teap+ox") == ["3 bounce", "4 bounce", "5 slip", "6 slip"]
  expect flagged("tea", "teamp+ox") == ["4 bounce", "5 bounce"]
  expect flagged("tea", "teamp[o]xb") == ["4 brush", "5 brush"]
}

test "a press that has a place ends the run" {
  expect flagged("tea", "tmxepba") == ["1 slip", "2 slip", "4 slip", "5 slip"]
  expect flagged("tea", "tmxepbka") == ["1 slip", "2 slip"]
}

test "the timing says which of three l's is the bounce" {
  expect flagged("hill", "hil+l") == ["3 bounce"]
  expect flagged("hill", "hill+") == ["4 bounce"]
}

test "a brush isn't taken for the next letter, though it's the same one" {
  expect flagged("were", "w[e]ere") == ["1 brush"]
}

test "a last stray isn't matched with a letter further on" {
  expect flagged("at ten", "at+") == ["2 bounce"]
  expect flagged("at rest", "at[r]") == ["2 brush"]
}

test "a double letter that was typed by holding the key is meant" {
  presses = [tap('a', 0), long_press('l', 300, [500])]
  expect labels("all", presses) == [:meant, :meant]
  expect labels("ale", presses) == [:meant, :held]
  expect labels("all", presses + [tap('l', 1500)]) == [:meant, :held, :meant]
}

test "a key that ran on past its double letter was wanted twice" {
  presses = [tap('a', 0), long_press('l', 300, [500, 550])]
  expect labels("all", presses) == [:meant, :double]
  expect labels("ale", presses) == [:meant, :held]
  expect labels("all", presses + [tap('l', 1500)]) == [:meant, :held, :meant]
}

test "a faultless copy is all meant, whatever its timing" (times: List<(u8, u8)>) {
  passage = "a little coffee"
  var presses = List<Press>(), now = 0
  for at, letter in chars_of(passage) {
    (wait, hold) = times.get(at) else break
    now += wait
    presses.push(tap(letter, now, hold_ms: hold))
  }

  expect labels(passage, presses).all(label => label == :meant)
}

type Letter = u8 where 32 <= it <= 126
type Extra = List<Letter> where it.size >= 3

test "whatever steady hands type after the sentence is meant, however light their touch" (
  passage: Passage,
  extra: Extra,
  hold: u8,
) {
  var presses = List<Press>()
  for letter in passage.text.chars { presses.push(tap(letter, presses.size * 1000, hold_ms: 255)) }
  for letter in extra {
    presses.push(tap(Char(letter), presses.size * 1000, hold_ms: hold))
  }

  expect labels(passage.text, presses).all(label => label == :meant)
}
