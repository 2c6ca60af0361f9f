// What each press was.
import json { Json }
import ./align { is_same_letter }
import ./press { Press }
import ./tremor

pub type Label = meant | double | bounce | brush | held | slip
pub Label is Json

// Whether one of a press's letters was wanted. `nth` is 0 for its own, 1 for its first repeat, and
// so on. A key that ran on was wanted once, or twice if it was held for a double letter.
pub table is_intended(label: Label, nth: Size) -> Bool {
  :meant  | _     => true
  :double | 0..=1 => true
  :held   | 0     => true
  _       | _     => false
}

// `places` is what `align` gave for these presses.
pub fn guess_labels(passage: [Char], presses: [Press], places: [Size?]) -> List<Label> {
  claim result.size == presses.size

  // Nobody's own words are written off: no stretch without a place is left with three slips.
  claim every from in 0..=presses.size {
    every to in from..=presses.size {
      if places[from..to].all(place => place is none) {
        result[from..to].count(label => label == :slip) < 3
      }
    }
  }

  List.filled_by(presses.size, at => guess(passage, presses, places, at))
}

fn guess(passage: [Char], presses: [Press], places: [Size?], at: Size) -> Label {
  place = places[at] else return stray_label(presses, at)
  repeat = presses[at].repeats.first() else return :meant

  // Holding a key until it repeats is a way to type a double letter.
  if not is_missing(repeat.letter, place + 1, passage, places) { return :held }
  if presses[at].repeats.size == 1 { :meant } else { :double }
}

// Whether the passage has this letter at this place, and no press supplied it.
fn is_missing(letter: Char, place: Size, passage: [Char], places: [Size?]) -> Bool {
  place < passage.size and is_same_letter(passage[place], letter) and not places.has(place)
}

fn stray_label(presses: [Press], at: Size) -> Label {
  if tremor.rebound_ms(presses, at) is not none { return :bounce }
  if tremor.brushed_with(presses, at) is not none { return :brush }
  if tremor.is_false_start(presses, at) { :bounce } else { :slip }
}
