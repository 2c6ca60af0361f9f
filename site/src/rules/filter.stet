// What a keyboard filter would have done to a recording.
import ./press { Ms, Press, gap_before, typed }

// The defaults are the filter that is off.
pub data Filter {
  // A key has to stay down this long to count. Computers call this Slow Keys.
  hold_ms: Ms = 0,
  // After a key comes up, it's ignored for this long. Computers call this Bounce Keys.
  delay_ms: Ms = 0,
  // A key types just once, however long it's held.
  stops_repeats: Bool = false,
}

pub const no_filter = Filter {}

// Why a letter didn't get through.
pub type Block = too_brief | too_soon(gap_ms: Ms) | repeat_stopped

// One letter that was typed. `at` is the position of its press.
pub data Stroke { at: Size, letter: Char, is_repeat: Bool, block: Block? }

pub fn Stroke.passes(self) -> Bool { @block is none }

// The letters that reach the screen.
pub fn output(strokes: [Stroke]) -> List<Char> {
  strokes.filter(stroke => stroke.passes()).map(stroke => stroke.letter)
}

pub fn replay(presses: [Press], filter: Filter) -> List<Stroke> {
  // With every filter off, the replay is exactly what was typed.
  claim if filter == no_filter { output(result) == typed(presses) }
  claim if filter == no_filter { result.all(stroke => stroke.passes()) }

  // No filter adds, changes or reorders a letter, or loses one without a trace.
  claim result.map(stroke => stroke.letter) == typed(presses)
  claim every stroke in result { stroke.at < presses.size }

  var strokes = List<Stroke>()
  for at, press in presses {
    invariant strokes.map(stroke => stroke.letter) == typed(presses[..at])
    invariant if filter == no_filter {
      every stroke in strokes { stroke.passes() }
    }

    strokes.append(filter.strokes_of(press, at, gap_before(presses, at)))
  }

  strokes
}

fn Filter.strokes_of(self, press: Press, at: Size, gap_ms: Ms?) -> List<Stroke> {
  block = @press_block(press, gap_ms)
  first = Stroke { at, letter: press.letter, is_repeat: false, block }
  repeats = press.repeats.map(repeat => Stroke {
    at,
    letter: repeat.letter,
    is_repeat: true,
    block: if block is none { @repeat_block(press.hold_ms - repeat.after_ms) } else { block },
  })

  [first] + repeats
}

// The gap runs from the key's last release, even if that press was itself filtered out.
fn Filter.press_block(self, press: Press, gap_ms: Ms?) -> Block? {
  if press.hold_ms < @hold_ms { return :too_brief }
  if gap_ms is some(gap) and gap < @delay_ms { return :too_soon(gap) }
  none
}

// A minimum hold makes everything that a key types come that much later, so the key has already
// come up by the time its last few repeats are due.
fn Filter.repeat_block(self, remaining_ms: Ms) -> Block? {
  if @stops_repeats { return :repeat_stopped }
  if remaining_ms < @hold_ms { return :too_brief }
  none
}
