// Lines a recording up with its passage, by finding the cheapest way to explain their differences.
import ./press { Press }
import ./tremor

// Any unexplained press or letter costs about the same, so the fewest differences usually win. The
// timing adds less, and decides such things as which of three l's in "hill" was the bounce.
const stray_base_cost = 1000
const skipped_letter_cost = 1400
const most_hold_cost = 200
const brush_cost = 150
const no_sign_cost = 400

// Capitals don't matter, since Caps Lock is one of the keys that gets brushed.
pub fn is_same_letter(a: Char, b: Char) -> Bool { a.lower_ascii() == b.lower_ascii() }

// For each press, the place of its letter in the passage, or none if it has no place there.
pub fn align(passage: [Char], presses: [Press]) -> List<Size?> {
  claim result.size == presses.size
  claim every at in 0..result.size {
    if result[at] is some(place) {
      place < passage.size and is_same_letter(passage[place], presses[at].letter)
    }
  }

  strays = List.filled_by(presses.size, at => stray_cost(presses, at))
  costs = remaining_costs(passage, presses, strays)
  var places = List<Size?>(), place: Size = 0
  while places.size < presses.size {
    at = places.size
    best = costs[at][place]
    if place == passage.size {
      places.push(none)
    } else if is_same_letter(passage[place], presses[at].letter)
        and best == costs[at + 1][place + 1] {
      places.push(place)
      place += 1
    } else if best == strays[at] + costs[at + 1][place] {
      places.push(none)
    } else {
      place += 1
    }
  }

  places
}

// `result[at][place]` is the least cost of lining up the presses from `at` on with the passage from
// `place` on. The last row is all zeros, since it's no mistake to stop before the passage ends.
fn remaining_costs(passage: [Char], presses: [Press], strays: [Int]) -> List<List<Int>> {
  var costs = List.filled(presses.size + 1, List.filled(passage.size + 1, 0))
  for at, press in reverse presses {
    costs[at][passage.size] = strays[at] + costs[at + 1][passage.size]
    for place, letter in reverse passage {
      var best = min(strays[at] + costs[at + 1][place], skipped_letter_cost + costs[at][place + 1])
      if is_same_letter(letter, press.letter) { best = min(best, costs[at + 1][place + 1]) }
      costs[at][place] = best
    }
  }

  costs
}

// The more a press looks like a tremor's, the less it costs to call it a stray.
fn stray_cost(presses: [Press], at: Size) -> Int {
  var timing = no_sign_cost
  if tremor.brushed_with(presses, at) is not none { timing = brush_cost }
  if tremor.rebound_ms(presses, at) is some(gap) { timing = min(timing, gap) }
  stray_base_cost + timing + min(presses[at].hold_ms, most_hold_cost)
}
