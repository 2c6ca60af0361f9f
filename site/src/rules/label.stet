// What each press was.
import json { Json }
import ./align { is_same_letter }
import ./press { Press }
import ./tremor

// Timing can't say whether typing that isn't in the passage was meant, so its length decides.
const fewest_deliberate = 3

pub type Label = meant | double | bounce | brush | held | slip
pub Label is Json

// Whether one of a press's letters was wanted. `nth` is 0 for its own, 1 for its first repeat, and
// so on. A key that ran on was wanted once, or twice if it was held for a double letter.
pub table is_intended(label: Label, nth: Size) -> Bool {
  :meant  | _     => true
  :double | 0..=1 => true
  :held   | 0     => true
  _       | _     => false
}

// `places` is what `align` gave for these presses.
pub fn guess_labels(passage: [Char], presses: [Press], places: [Size?]) -> List<Label> {
  require places.size == presses.size
  claim result.size == presses.size

  // Nobody's own words are written off: no run of presses without a place is left with three slips.
  claim every from in 0..presses.size {
    every to in from + 1..=presses.size {
      if is_run(places, from, to) { result[from..to].count(label => label == :slip) < 3 }
    }
  }

  // Only the passage can say that a letter was to be doubled.
  claim every at, label in result { label != :double or places[at] is not none }

  var labels = List<Label>()
  while labels.size < presses.size {
    invariant labels.size <= presses.size and is_between_runs(places, labels.size)
    invariant every i, label in labels { label != :double or places[i] is not none }
    invariant every from in 0..labels.size {
      every to in from + 1..=labels.size {
        if is_run(places, from, to) { labels[from..to].count(label => label == :slip) < 3 }
      }
    }

    at = labels.size
    if places[at] is some(place) {
      labels.push(placed_label(presses[at], place, passage, places))
    } else {
      length = places[at..].find_where(place => place is not none) else presses.size - at
      labels.append(run_labels(presses, at, length))
    }
  }

  labels
}

// Whether these positions are the whole of an unbroken run of presses that have no place.
spec fn is_run(places: [Size?], from: Int, to: Int) -> Bool {
  is_between_runs(places, from)
    and is_between_runs(places, to)
    and every at in from..to { places[at] is none }
}

spec fn is_between_runs(places: [Size?], at: Int) -> Bool {
  at == 0 or at == places.size or places[at - 1] is not none or places[at] is not none
}

fn placed_label(press: Press, place: Size, passage: [Char], places: [Size?]) -> Label {
  repeat = press.repeats.first() else return :meant

  // Holding a key until it repeats is a way to type a double letter.
  if not is_missing(repeat.letter, place + 1, passage, places) { return :held }
  if press.repeats.size == 1 { :meant } else { :double }
}

// Whether the passage has this letter at this place, and no press supplied it.
fn is_missing(letter: Char, place: Size, passage: [Char], places: [Size?]) -> Bool {
  place < passage.size and is_same_letter(passage[place], letter) and not places.has(place)
}

// The labels for an unbroken run of presses that have no place in the passage.
fn run_labels(presses: [Press], start: Size, length: Size) -> List<Label> {
  claim result.size == length and result.count(label => label == :slip) < 3
  claim every label in result { label != :double }

  labels = List.filled_by(length, i => stray_label(presses, start + i))
  if labels.count(label => label == :slip) < fewest_deliberate { return labels }
  List.filled_by(length, i => match labels[i] {
    :slip if presses[start + i].repeats.is_empty() => Label.meant
    :slip => :held
    else => labels[i]
  })
}

fn stray_label(presses: [Press], at: Size) -> Label {
  if tremor.rebound_ms(presses, at) is not none { return :bounce }
  if tremor.brushed_with(presses, at) is not none { return :brush }
  if tremor.is_false_start(presses, at) { :bounce } else { :slip }
}
