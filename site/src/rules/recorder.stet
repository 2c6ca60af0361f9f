// Turns a keyboard's events into presses.
import ./press { Ms, Press, Repeat, typed }

const reload_pause_ms = 2000

pub type Recorder {
  pub readonly presses: List<Press> = [],
  // How many of those only go on with a key that was still down, after another had come between.
  pub readonly resumed: Size = 0,
  // For each key that is down now, the position of its press.
  held: Map<Text, Size> = Map(),
  // For each such key whose release may have been missed, the time by which it would have come.
  maybe_up_by: Map<Text, Ms> = Map(),
  // The page's clock starts again at each load, so this is added to its times.
  origin_ms: Ms = 0,
}
  claim every code, at in @held { at < @presses.size and @presses[at].code == code }

// Starts a recording, or goes on with one from before the page was reloaded.
pub fn Recorder.new(presses: List<Press> = [], resumed: Size = 0) -> Recorder {
  claim result.presses == presses

  last_release = presses.map(press => press.up_ms()).max() else return Recorder {}
  Recorder { presses, resumed, origin_ms: last_release + reload_pause_ms }
}

// How many presses the person made. A held key is one, though `presses` may have it in pieces.
pub fn Recorder.presses_made(self) -> Int { @presses.size - @resumed }

pub fn Recorder.is_down(self, code: Str) -> Bool { @held.has(code) }

pub fn Recorder.is_any_down(self) -> Bool { @held.size > 0 }

pub fn Recorder.has_ended(self, at: Size) -> Bool { @held.all((_, other) => other != at) }

// Whether any letter's key is known to have been down within the last `time_ms`.
pub fn Recorder.was_just_used(self, now: Ms, time_ms: Ms) -> Bool {
  @presses.any(press => @origin_ms + now - press.up_ms() < time_ms)
}

// The presses as they would be if every key came up now.
pub fn Recorder.presses_at(self, now: Ms) -> List<Press> {
  claim typed(result) == typed(@presses)

  var finished = copy self
  finished.release_all(now)
  finished.presses
}

pub fn Recorder.key_down(edit self, code: Str, letter: Char, now: Ms) {
  claim typed(@presses) == typed(old @presses) + [letter]
  claim @presses.size == old @presses.size + 1
  claim every other: Text { @is_down(other) == (other == code or old @is_down(other)) }
  claim @presses.last() == some(Press { code, letter, down_ms: old @origin_ms + now, hold_ms: 0 })

  // If the key seems to be down already, its release was never reported.
  @presume_up(code, now)
  @held[code] = @presses.size
  @presses.push(Press { code, letter, down_ms: @origin_ms + now, hold_ms: 0 })
}

// A key that went down before the recording began types nothing.
pub fn Recorder.key_repeat(edit self, code: Str, letter: Char, now: Ms) {
  claim if old @is_down(code) { typed(@presses) == typed(old @presses) + [letter] }
  claim if old @is_down(code) { @presses[@presses.size - 1].code == code }
  claim if not old @is_down(code) { @presses == old @presses }
  claim every other: Text { @is_down(other) == old @is_down(other) }

  at = @held.get(code) else return
  if at == @presses.size - 1 {
    @presses[at] = with_repeat(@presses[at], letter, @origin_ms + now)
  } else {
    // Another key has come between, so only a new press keeps the letters in order.
    @key_down(code, letter, now)
    @resumed += 1
  }
}

pub fn Recorder.key_up(edit self, code: Str, now: Ms) {
  claim typed(@presses) == typed(old @presses)
  claim @presses.size == old @presses.size
  claim every other: Text { @is_down(other) == (other != code and old @is_down(other)) }

  // A release times its own key's press, and leaves every other alone.
  claim every i, before in old @presses {
    if (old @held).get(code) == some(Size(i)) {
      @presses[i].down_ms == before.down_ms
        and @presses[i].hold_ms == max(before.hold_ms, @origin_ms + now - before.down_ms)
    } else {
      @presses[i] == before
    }
  }

  _ = @maybe_up_by.swap_remove(code)
  at = @held.swap_remove(code) else return
  @presses[at] = held_until(@presses[at], @origin_ms + now)
}

pub fn Recorder.release_all(edit self, now: Ms) {
  claim typed(@presses) == typed(old @presses)
  claim every code: Text { not @is_down(code) }

  for code in @held.keys() { @presume_up(code, now) }
}

// The keys that seem to be down may have come up by now, unreported. They may also still be down,
// so a release or a repeat that comes later is believed.
pub fn Recorder.doubt_held_keys(edit self, now: Ms) {
  for code in @held.keys() { _ = @maybe_up_by.get_or_insert(code, now) }
}

fn Recorder.presume_up(edit self, code: Str, now: Ms) {
  up_ms = @maybe_up_by.get(code) else now
  @key_up(code, up_ms)
}

fn held_until(press: Press, now: Ms) -> Press {
  Press { ..press, hold_ms: max(press.hold_ms, now - press.down_ms) }
}

fn with_repeat(press: Press, letter: Char, now: Ms) -> Press {
  held = held_until(press, now)
  Press { ..held, repeats: held.repeats + [Repeat { letter, after_ms: held.hold_ms }] }
}
