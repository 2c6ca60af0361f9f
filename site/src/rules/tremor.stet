// The signs of a tremor that show in the timing alone, whatever the passage says.
import ./keyboard { are_neighbors }
import ./press { Ms, Press, gap_before }

// The same key twice within this time may be one movement of the finger.
const bounce_window_ms = 500

// Two keys within this time may have been struck by one finger.
const brush_window_ms = 150

// If a press comes soon enough after the same key to be its bounce, this is the gap between them.
pub fn rebound_ms(presses: [Press], at: Size) -> Ms? {
  require at < presses.size

  gap = try gap_before(presses, at)
  is_straight_after = presses[at - 1].code == presses[at].code
  window = if is_straight_after { bounce_window_ms } else { brush_window_ms }
  if gap <= window { gap } else { none }
}

// Whether the very next press looks like this one's bounce.
pub fn is_false_start(presses: [Press], at: Size) -> Bool {
  next = presses.get(at + 1) else return false
  next.code == presses[at].code and rebound_ms(presses, at + 1) is not none
}

// The letter of a neighboring key that was down at about the same moment, if there was one.
pub fn brushed_with(presses: [Press], at: Size) -> Char? {
  require at < presses.size

  press = presses[at]
  nearby = presses[max(0, at - 2)..min(presses.size, at + 3)]
  neighbors = nearby.filter(other => are_neighbors(press.code, other.code))
  closest = try neighbors.min_by(other => time_apart(press, other))
  if time_apart(press, closest) <= brush_window_ms { closest.letter } else { none }
}

// This is negative if the two were down together.
fn time_apart(a: Press, b: Press) -> Int { max(a.down_ms - b.up_ms(), b.down_ms - a.up_ms()) }
