import ./filter { no_filter, replay }
import ./helpers { long_press, tap }
import ./model { Repeats }
import ./passages { Passage }
import ./script { perform }

fn around(sample: Sample, at: Size, nth: Size = 0) -> (Text, Text) {
  sample.word_around(Stroke { at, nth, letter: '?', block: :too_brief })
}

test "a letter is shown among the intended letters of its own word" {
  sample = Sample("a good tea", perform("a g+o[p]od* tea"))
  expect around(sample, 6) == ("go", "d ")
  expect around(sample, 9) == ("", "ea")
}

test "each repeat of a meant press has its own place in the word, which stays short" {
  var corrections = Map<Size, Label>()
  corrections[0] = :meant
  sample = Sample("z", [long_press('z', 0, List.filled(30, 500))], corrections)
  expect around(sample, 0, nth: 2) == ("zz", "z".repeat(20))
  expect around(sample, 0, nth: 29) == ("z".repeat(20), "z")
}

// The presses have these numbers of repeats in turn. The typist watches the screen, so if a held
// key has given a double letter, he doesn't press it again.
fn copy_with_held_keys(passage: [Char], repeats: [Repeats]) -> List<Press> {
  var presses = List<Press>(), place = 0
  while place < passage.size {
    (letter, now) = (passage[place], presses.size * 1500)
    count = repeats[presses.size % repeats.size]
    presses.push(
      if count == 0 { tap(letter, now) } else { long_press(letter, now, List.filled(count, 500)) }
    )
    place += if count > 0 and passage.get(place + 1) == letter { 2 } else { 1 }
  }

  presses
}

test "whichever keys are held, and however long, what was meant is the passage" (
  passage: Passage,
  first: Repeats,
  rest: List<Repeats>,
) {
  sample = Sample(passage.text, copy_with_held_keys(chars_of(passage.text), [first] + rest))
  meant = replay(sample.presses, no_filter).filter(stroke => sample.intends(stroke))
  expect text_of(meant.map(stroke => stroke.letter)) == passage.text
}
