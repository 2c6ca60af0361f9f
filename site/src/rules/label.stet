// What each press was.
import json { Json }
import ./align { is_same_letter }
import ./press { Press }
import ./tremor

pub type Label = meant | bounce | brush | held | slip
pub Label is Json

// A key that was held too long was wanted once. Its repeats weren't.
pub table is_intended(label: Label, is_repeat: Bool) -> Bool {
  :meant | _     => true
  :held  | false => true
  _      | _     => false
}

// `places` is what `align` gave for these presses.
pub fn guess_labels(passage: [Char], presses: [Press], places: [Size?]) -> List<Label> {
  List.filled_by(presses.size, at => guess(passage, presses, places, at))
}

fn guess(passage: [Char], presses: [Press], places: [Size?], at: Size) -> Label {
  place = places[at] else return stray_label(presses, at)
  match presses[at].repeats {
    [] => :meant
    // Holding a key until it repeats once is a way to type a double letter.
    [repeat] if is_missing(repeat.letter, place + 1, passage, places) => :meant
    else => :held
  }
}

// Whether the passage has this letter at this place, and no press supplied it.
fn is_missing(letter: Char, place: Size, passage: [Char], places: [Size?]) -> Bool {
  place < passage.size and is_same_letter(passage[place], letter) and not places.has(place)
}

fn stray_label(presses: [Press], at: Size) -> Label {
  if tremor.rebound_ms(presses, at) is not none { return :bounce }
  if tremor.brushed_with(presses, at) is not none { return :brush }
  if tremor.is_false_start(presses, at) { :bounce } else { :slip }
}
