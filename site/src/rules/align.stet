// Lines a recording up with its passage, by finding the cheapest way to explain their differences.
import ./positions { positions_in }
import ./press { Press }
import ./tremor

// Any unexplained press or letter costs about the same, so the fewest differences usually win. The
// timing adds less, and decides such things as which of three l's in "hill" was the bounce.
const stray_base_cost = 1000
const skipped_letter_cost = 1400
const most_hold_cost = 200
const brush_cost = 150
const no_sign_cost = 400

// Leaving out words costs less than one stray, however many there are.
const skipped_words_cost = 900

// The typing has to go on with this many characters, or strays would match far letters by chance.
const fewest_after_skip = 7

// Those characters are looked for in this many presses, which lets each of them bounce twice.
const most_presses_after_skip = 3 * fewest_after_skip

// Capitals don't matter, since Caps Lock is one of the keys that gets brushed.
pub fn is_same_letter(a: Char, b: Char) -> Bool { a.lower_ascii() == b.lower_ascii() }

// For each press, the place of its letter in the passage, or none if it has no place there.
pub fn align(passage: [Char], presses: [Press]) -> List<Size?> {
  claim result.size == presses.size
  claim every at in 0..result.size {
    if result[at] is some(place) {
      place < passage.size and is_same_letter(passage[place], presses[at].letter)
    }
  }

  strays = List.filled_by(presses.size, at => stray_cost(presses, at))
  skipping = line_up(passage, presses, strays, landings_of(passage, presses))
  if not skipping.has(none) { return skipping }

  // A skip can also be a cheap way past missed letters, so it has to leave fewer strays.
  straight = line_up(passage, presses, strays, List.filled(presses.size, []))
  if count_strays(skipping) < count_strays(straight) { skipping } else { straight }
}

fn count_strays(places: [Size?]) -> Int { places.count(place => place is none) }

// For each press, the places that the typing could have skipped to just before it.
fn landings_of(passage: [Char], presses: [Press]) -> List<List<Size>> {
  edges = positions_in(passage).filter(place => is_word_edge(passage, place))
  List.filled_by(presses.size, at => {
    next = presses[at..min(presses.size, at + most_presses_after_skip)]
    candidates = edges.filter(place => is_same_letter(passage[place], presses[at].letter))
    candidates.filter(place => goes_on_with(passage[place..], next))
  })
}

fn is_word_edge(passage: [Char], place: Size) -> Bool {
  place == 0 or passage[place - 1] == ' ' or passage[place] is ' ' | ',' | '.'
}

// Whether the presses spell enough of the start of `rest`. A letter may bounce or run on.
fn goes_on_with(rest: [Char], presses: [Press]) -> Bool {
  var spelled: Size = 0
  for press in presses {
    for letter in press.letters() {
      if rest.get(spelled) is some(next) and is_same_letter(next, letter) {
        spelled += 1
        if spelled == fewest_after_skip { return true }
      } else if spelled == 0 or not is_same_letter(rest[spelled - 1], letter) {
        return false
      }
    }
  }

  false
}

// The cheapest places for the presses, if words can be skipped only as far as their `landings`.
fn line_up(
  passage: [Char],
  presses: [Press],
  strays: [Int],
  landings: [List<Size>],
) -> List<Size?> {
  costs = remaining_costs(passage, presses, strays, landings)
  var places = List<Size?>(), place: Size = 0
  while places.size < presses.size {
    at = places.size
    best = costs[at][place]
    if place == passage.size {
      places.push(none)
    } else if is_same_letter(passage[place], presses[at].letter)
        and best == costs[at + 1][place + 1] {
      places.push(place)
      place += 1
    } else if best == strays[at] + costs[at + 1][place] {
      places.push(none)
    } else if best == skipped_letter_cost + costs[at][place + 1] {
      place += 1
    } else {
      ahead = landings[at].filter(to => to > place)
      place = ahead.min_by(to => costs[at][to]) else panic("only a skip can have this cost")
    }
  }

  places
}

// `result[at][place]` is the least cost of lining up the presses from `at` on with the passage from
// `place` on. The last row is all zeros, since it's no mistake to stop before the passage ends.
fn remaining_costs(
  passage: [Char],
  presses: [Press],
  strays: [Int],
  landings: [List<Size>],
) -> List<List<Int>> {
  var costs = List.filled(presses.size + 1, List.filled(passage.size + 1, 0))
  for at, press in reverse presses {
    costs[at][passage.size] = strays[at] + costs[at + 1][passage.size]
    for place, letter in reverse passage {
      var best = min(strays[at] + costs[at + 1][place], skipped_letter_cost + costs[at][place + 1])
      if is_same_letter(letter, press.letter) { best = min(best, costs[at + 1][place + 1]) }
      for to in landings[at] {
        if to > place and is_word_edge(passage, place) {
          best = min(best, skipped_words_cost + costs[at][to])
        }
      }

      costs[at][place] = best
    }
  }

  costs
}

// The more a press looks like a tremor's, the less it costs to call it a stray.
fn stray_cost(presses: [Press], at: Size) -> Int {
  var timing = no_sign_cost
  if tremor.brushed_with(presses, at) is not none { timing = brush_cost }
  if tremor.rebound_ms(presses, at) is some(gap) { timing = min(timing, gap) }
  stray_base_cost + timing + min(presses[at].hold_ms, most_hold_cost)
}
