// What a keyboard filter would have done to a recording.
import ./press { Ms, Press, gap_before, typed }

// The defaults are the filter that is off.
pub data Filter {
  // A key has to stay down this long to count. Computers call this Slow Keys.
  hold_ms: Ms = 0,
  // After a key comes up, it's ignored for this long. Computers call this Bounce Keys.
  delay_ms: Ms = 0,
  // A key types just once, however long it's held.
  stops_repeats: Bool = false,
}

pub const no_filter = Filter {}

// Why a letter didn't get through.
pub type Block = too_brief | too_soon(gap_ms: Ms) | repeat_stopped

// One letter that was typed. `at` is the position of its press. `nth` is 0 for that press's own
// letter, 1 for its first repeat, and so on.
pub data Stroke { at: Size, nth: Size, letter: Char, block: Block? }

pub fn Stroke.is_repeat(self) -> Bool { @nth > 0 }

pub fn Stroke.passes(self) -> Bool { @block is none }

// The letters that reach the screen.
pub fn output(strokes: [Stroke]) -> List<Char> {
  claim result == strokes.filter(stroke => stroke.block is none).map(stroke => stroke.letter)

  strokes.filter(stroke => stroke.passes()).map(stroke => stroke.letter)
}

pub fn replay(presses: [Press], filter: Filter) -> List<Stroke> {
  // With every filter off, the replay is exactly what was typed.
  claim if filter == no_filter { output(result) == typed(presses) }
  claim if filter == no_filter { result.all(stroke => stroke.passes()) }

  // No filter adds, changes or reorders a letter, or loses one without a trace.
  claim result.map(stroke => stroke.letter) == typed(presses)

  // Each letter names its own press, and its place among that press's letters.
  claim result.map(stroke => (Int(stroke.at), Int(stroke.nth))) == origins(presses)
  claim every stroke in result { comes_from(stroke, presses) }

  // A letter is blocked just when a setting calls for it, and the reason that's given is true.
  claim every stroke in result { stroke.passes() == is_allowed(stroke, presses, filter) }
  claim every stroke in result { has_true_reason(stroke, presses, filter) }

  // Whatever the settings, someone who presses firmly and doesn't hurry can still type.
  claim every stroke in result {
    if stroke.nth == 0 and is_deliberate(presses, stroke.at, filter) { stroke.block is none }
  }

  var strokes = List<Stroke>()
  for at, press in presses {
    invariant strokes.map(stroke => stroke.letter) == typed(presses[..at])
    invariant if filter == no_filter {
      every stroke in strokes { stroke.passes() }
    }

    strokes.append(filter.strokes_of(press, at, gap_before(presses, at)))
  }

  strokes
}

// For each letter that was typed, the position of its press and its place in that press.
pub spec fn origins(presses: [Press]) -> [(Int, Int)] {
  if presses.size == 0 { return [] }
  at = presses.size - 1
  origins(presses[..at]) + range_list(0, presses[at].repeats.size + 1).map(nth => (at, nth))
}

pub spec fn comes_from(stroke: Stroke, presses: [Press]) -> Bool {
  press = presses.get(stroke.at) else return false
  if stroke.nth == 0 {
    return stroke.letter == press.letter and not stroke.is_repeat()
  }

  repeat = press.repeats.get(stroke.nth - 1) else return false
  stroke.letter == repeat.letter and stroke.is_repeat()
}

// Whether a letter meets all three settings.
pub spec fn is_allowed(stroke: Stroke, presses: [Press], filter: Filter) -> Bool {
  has_been_held(stroke, presses, filter)
    and not (gap_before(presses, stroke.at) is some(gap) and gap < filter.delay_ms)
    and not (stroke.nth > 0 and filter.stops_repeats)
}

// Whether the key stayed down for the minimum hold after this letter was due.
pub spec fn has_been_held(stroke: Stroke, presses: [Press], filter: Filter) -> Bool {
  press = presses[stroke.at]
  due_ms = if stroke.nth == 0 { 0 } else { press.repeats[stroke.nth - 1].after_ms }
  due_ms + filter.hold_ms <= press.hold_ms
}

pub spec fn has_true_reason(stroke: Stroke, presses: [Press], filter: Filter) -> Bool {
  match stroke.block {
    none => true
    some(:too_brief) => not has_been_held(stroke, presses, filter)
    some(:too_soon(gap)) => gap_before(presses, stroke.at) == gap and gap < filter.delay_ms
    some(:repeat_stopped) => stroke.nth > 0 and filter.stops_repeats
  }
}

pub spec fn is_deliberate(presses: [Press], at: Size, filter: Filter) -> Bool {
  press = presses[at]
  press.hold_ms >= filter.hold_ms and every other in presses[..at] {
    other.code != press.code or other.down_ms + other.hold_ms + filter.delay_ms <= press.down_ms
  }
}

fn Filter.strokes_of(self, press: Press, at: Size, gap_ms: Ms?) -> List<Stroke> {
  block = @press_block(press, gap_ms)
  first = Stroke { at, nth: 0, letter: press.letter, block }
  repeats = List.filled_by(press.repeats.size, i => {
    repeat = press.repeats[i]
    Stroke {
      at,
      nth: i + 1,
      letter: repeat.letter,
      block: if block is none { @repeat_block(press.hold_ms - repeat.after_ms) } else { block },
    }
  })

  [first] + repeats
}

// The gap runs from the key's last release, even if that press was itself filtered out.
fn Filter.press_block(self, press: Press, gap_ms: Ms?) -> Block? {
  if press.hold_ms < @hold_ms { return :too_brief }
  if gap_ms is some(gap) and gap < @delay_ms { return :too_soon(gap) }
  none
}

// A minimum hold makes everything that a key types come that much later, so the key has already
// come up by the time its last few repeats are due.
fn Filter.repeat_block(self, remaining_ms: Ms) -> Block? {
  if @stops_repeats { return :repeat_stopped }
  if remaining_ms < @hold_ms { return :too_brief }
  none
}
