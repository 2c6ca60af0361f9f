import ./helpers { long_press }
import ./script { perform }

fn around(sample: Sample, at: Size, nth: Size = 0) -> (Text, Text) {
  sample.word_around(Stroke { at, nth, letter: '?', block: :too_brief })
}

test "a letter is shown among the intended letters of its own word" {
  sample = Sample("a good tea", perform("a g+o[p]od* tea"))
  expect around(sample, 6) == ("go", "d ")
  expect around(sample, 9) == ("", "ea")
}

test "each repeat of a meant press has its own place in the word, which stays short" {
  var corrections = Map<Size, Label>()
  corrections[0] = :meant
  sample = Sample("z", [long_press('z', 0, List.filled(30, 500))], corrections)
  expect around(sample, 0, nth: 2) == ("zz", "z".repeat(20))
  expect around(sample, 0, nth: 29) == ("z".repeat(20), "z")
}
