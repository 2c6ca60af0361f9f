import ./helpers { long_press, tap }
import ./passages { Passage }
import ./press { Ms, chars_of }
import ./sample { Sample }

// Where each word starts, and where it ends if that's before a space or a punctuation mark.
fn word_edges(passage: [Char]) -> List<Size> {
  var edges: List<Size> = [0]
  for place in 1..passage.size {
    if passage[place - 1] == ' ' or passage[place] is ' ' | ',' | '.' { edges.push(place) }
  }

  edges
}

type Pace = slow | hurried | holding_doubles

fn copy_exactly(letters: [Char], pace: Pace) -> List<Press> {
  var presses = List<Press>()
  for at, letter in letters {
    match pace {
      :slow => presses.push(tap(letter, at * 1000))
      // Nothing is cheaper to call a stray than these presses are.
      :hurried => presses.push(tap(letter, at, hold_ms: 1))
      :holding_doubles if at > 0 and letters[at - 1] == letter =>
        presses[presses.size - 1] = long_press(letter, (at - 1) * 1000, [500])
      :holding_doubles => presses.push(tap(letter, at * 1000))
    }
  }

  presses
}

test "whichever words are left out, the next seven characters or more are all placed and meant" {
  set_time_limit(120s)
  (passage, pace) = (each(Passage.all), each(Pace.all))
  letters = chars_of(passage.text)
  for from in word_edges(letters) {
    for to in word_edges(letters).filter(edge => from < edge <= letters.size - 7) {
      for end in [to + 7, letters.size] {
        sample = Sample(passage.text, copy_exactly(letters[..from] + letters[to..end], pace))
        expect sample.places.all(place => place is not none) and sample.flagged().is_empty()

        // The mark waits at a double letter's second half if that came from holding the key.
        last = sample.presses[sample.presses.size - 1]
        expect sample.reached() == end - last.repeats.size
      }
    }
  }
}
