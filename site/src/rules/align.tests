import random
import ./helpers { long_press, tap }
import ./passages { Passage }
import ./press { chars_of }
import ./sample { Sample }
import ./script { perform }

// Where each word starts, and where it ends if that's before a space or a punctuation mark.
fn word_edges(passage: [Char]) -> List<Size> {
  var edges: List<Size> = [0]
  for place in 1..passage.size {
    if passage[place - 1] == ' ' or passage[place] is ' ' | ',' | '.' { edges.push(place) }
  }

  edges
}

type Pace = slow | hurried | holding_doubles

fn copy_exactly(parts: [[Char]], pace: Pace) -> List<Press> {
  var presses = List<Press>()
  for letters in parts {
    for at, letter in letters {
      count = presses.size
      match pace {
        // Nothing is cheaper to call a stray than these presses are.
        :hurried => presses.push(tap(letter, count, hold_ms: 1))
        :holding_doubles if at > 0 and letters[at - 1] == letter =>
          presses[count - 1] = long_press(letter, (count - 1) * 1000, [500])
        else => presses.push(tap(letter, count * 1000))
      }
    }
  }

  presses
}

test "whichever words are left out, the next seven characters or more are all placed and meant" {
  set_time_limit(120s)
  (passage, pace) = (each(Passage.all), each(Pace.all))
  letters = chars_of(passage.text)
  for from in word_edges(letters) {
    for to in word_edges(letters).filter(edge => from < edge <= letters.size - 7) {
      for end in [to + 7, letters.size] {
        sample = Sample(passage.text, copy_exactly([letters[..from], letters[to..end]], pace))
        expect sample.places.all(place => place is not none) and sample.flagged().is_empty()

        // The mark waits at a double letter's second half if that came from holding the key.
        last = sample.presses[sample.presses.size - 1]
        expect sample.reached() == end - last.repeats.size
      }
    }
  }
}

fn unplaced(script: Str) -> Text {
  presses = perform(script)
  places = align(chars_of(Passage.garden.text), presses)
  var letters = ""
  for at, press in presses {
    if places[at] is none { letters.push_char(press.letter) }
  }

  letters
}

test "six characters from further on aren't enough to go by" {
  expect unplaced("coffee") == "coffee"
  expect unplaced(each("coffee ", "COFFEE ")) == ""
}

test "words can be left out more than once" {
  expect unplaced("week the apple trees, my coffee sit a little.") == ""
}

test "a bounce or a held key just after the skipped words is the only stray" {
  expect unplaced("all week c+of+fe+e a*c") == "cfe"
}

test "a word that was only begun keeps its letters" {
  expect unplaced("all week the bees have been b in the apple") == ""
}

test "a missed letter and a slip aren't taken for a skipped space" {
  expect unplaced("all week th e'bees have") == "e"
}

type Percent = u8 where it <= 50

// A copy of the start of the passage, and whether each of its presses was meant. It may miss any
// letter but the first of a word.
fn copy_shakily(passage: [Char], shakiness: Percent, seed: u32) -> (List<Press>, List<Bool>) {
  var rng = random.new(seed), script = "", is_meant = List<Bool>()
  for place, letter in passage[..rng.between(1, passage.size)] {
    is_first = place == 0 or passage[place - 1] == ' '
    if not is_first and rng.below(200) < shakiness { continue }
    script.push_char(letter)
    is_meant.push(true)
    while rng.below(100) < shakiness {
      other = passage[rng.below(passage.size)]
      script.add(["+", "[{other}]", "{other}"][rng.below(3)])
      is_meant.push(false)
    }
  }

  (perform(script), is_meant)
}

fn count_wrong(places: [Size?], is_meant: [Bool]) -> Int {
  var wrong = 0
  for at, place in places {
    if (place is not none) != is_meant[at] { wrong += 1 }
  }

  wrong
}

test "allowing for skipped words never misreads more of a shaky copy that skips none" (
  passage: Passage,
  shakiness: Percent,
  seed: u32,
) {
  letters = chars_of(passage.text)
  (presses, is_meant) = copy_shakily(letters, shakiness, seed)
  strays = List.filled_by(presses.size, at => stray_cost(presses, at))
  straight = line_up(letters, presses, strays, List.filled(presses.size, []))
  expect count_wrong(align(letters, presses), is_meant) <= count_wrong(straight, is_meant)
}
