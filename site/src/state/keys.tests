import ../rules/filter { no_filter, output, replay }
import ../rules/press { gap_before, text_of }

fn event(code: Str, key: Str, at: F64) -> KeyEvent { KeyEvent { code, key, time_stamp: at } }

// Each press as its key, its letters, when it went down and for how long.
fn listed(recorder: Recorder) -> List<Text> {
  recorder.presses.map(it => "{it.code} {text_of(it.letters())} {it.down_ms}+{it.hold_ms}")
}

test letter_of {
  KeyEvent { key: "a" }                                     => 'a'
  KeyEvent { key: "A", shift: true }                        => 'A'
  KeyEvent { key: " " }                                     => ' '
  KeyEvent { key: "ж" }                                     => 'ж'
  // AltGr, as Windows reports it, and then Option on a Mac.
  KeyEvent { key: "@", ctrl: true, alt: true }              => '@'
  KeyEvent { key: "Ą", ctrl: true, alt: true, shift: true } => 'Ą'
  KeyEvent { key: "€", alt: true }                          => '€'
  KeyEvent { key: "a", ctrl: true }                         => none
  KeyEvent { key: "a", meta: true }                         => none
  KeyEvent { key: "a", ctrl: true, alt: true, meta: true }  => none
  KeyEvent { key: "Dead" }                                  => none
  KeyEvent { key: "AltGraph" }                              => none
  KeyEvent { key: "" }                                      => none
}

test "on a French keyboard, the letter is the layout's and the key is the physical one" {
  var recorder = Recorder()
  record_down(edit recorder, event("KeyQ", "a", 100.4))
  record_down(edit recorder, event("KeyA", "q", 130.6))
  record_up(edit recorder, event("KeyA", "q", 150.0))
  record_up(edit recorder, event("KeyQ", "a", 220.0))
  expect listed(recorder) == ["KeyQ a 100+120", "KeyA q 131+19"]
}

test "a key is still the same key when AltGr is let go before it" {
  var recorder = Recorder()
  record_down(edit recorder, KeyEvent { ..event("KeyQ", "@", 0.0), ctrl: true, alt: true })
  record_down(edit recorder, KeyEvent { ..event("KeyQ", "q", 500.0), repeat: true })
  record_up(edit recorder, event("KeyQ", "q", 520.0))
  record_down(edit recorder, event("KeyQ", "q", 560.0))
  expect listed(recorder) == ["KeyQ @q 0+520", "KeyQ q 560+0"]
  expect gap_before(recorder.presses, 1) == 40
}

test "two keys that type the same letter aren't each other's bounce" {
  var recorder = Recorder()
  record_down(edit recorder, event("Digit1", "1", 0.0))
  record_down(edit recorder, event("Numpad1", "1", 20.0))
  expect gap_before(recorder.presses, 1) is none
}

test "an accent's dead key types nothing, and the letter after it is recorded whole" {
  var recorder = Recorder()
  record_down(edit recorder, event("BracketLeft", "Dead", 0.0))
  record_up(edit recorder, event("BracketLeft", "Dead", 80.0))
  record_down(edit recorder, event("KeyE", "ê", 200.0))
  record_up(edit recorder, event("KeyE", "e", 290.0))
  expect listed(recorder) == ["KeyE ê 200+90"]
}

test "if the browser doesn't name the keys, their letters tell them apart" {
  code = each("", "Unidentified")
  var recorder = Recorder()
  record_down(edit recorder, event(code, "A", 0.0))
  record_down(edit recorder, event(code, "s", 20.0))
  record_up(edit recorder, event(code, "s", 50.0))
  record_up(edit recorder, event(code, "a", 100.0))
  expect listed(recorder) == ["KeyA A 0+100", "KeyS s 20+30"]
}

test "a key's release counts though Ctrl was brushed meanwhile" {
  code = each("KeyA", "")
  var recorder = Recorder()
  record_down(edit recorder, event(code, "a", 0.0))
  record_up(edit recorder, KeyEvent { ..event(code, "a", 100.0), ctrl: true })
  record_down(edit recorder, event(code, "a", 900.0))
  expect listed(recorder) == ["KeyA a 0+100", "KeyA a 900+0"]
}

// A Mac doesn't report the release of a letter's key while Command is down.
test "a key that's let go under a brushed Command isn't held until it's next pressed" {
  var recorder = Recorder()
  record_down(edit recorder, event("Space", " ", 0.0))
  record_down(edit recorder, KeyEvent { ..event("MetaLeft", "Meta", 80.0), meta: true })
  record_up(edit recorder, event("MetaLeft", "Meta", 130.0))
  record_down(edit recorder, event("Space", " ", 3000.0))
  expect recorder.presses[0].hold_ms == 130
  expect gap_before(recorder.presses, 1) == 2870
}

// Three keys of a German keyboard, and what each types alone, with Shift and with AltGr.
table German | code: Str | types: Str {
  q          | "KeyQ"    | "qQ@"
  z          | "KeyY"    | "zZ←"
  s          | "Minus"   | "ß?\\"
}

type Modifier = plain | shift | alt_graph
data Move { finger: German, modifier: Modifier, is_release: Bool, wait: u8 }

test "with no filter, any typing on a German keyboard replays as it was typed" (moves: List<Move>) {
  var recorder = Recorder(), down = Set<German>(), screen = "", now = 0.0
  for move in moves {
    now += F64(move.wait)
    sent = KeyEvent {
      ..event(move.finger.code, "{chars_of(move.finger.types)[Int(move.modifier)]}", now),
      shift: move.modifier == :shift,
      ctrl: move.modifier == :alt_graph,
      alt: move.modifier == :alt_graph,
      repeat: not move.is_release and down.has(move.finger),
    }

    if move.is_release {
      _ = down.swap_remove(move.finger)
      record_up(edit recorder, sent)
    } else {
      _ = down.add(move.finger)
      screen += sent.key
      record_down(edit recorder, sent)
    }

    expect German.all.all(key => recorder.is_down(key.code) == down.has(key))
  }

  expect text_of(output(replay(recorder.presses, no_filter))) == screen
}

// Each step moves one key the other way.
type Finger = a | b | command
data Step { finger: Finger, wait: u8 }

test "on a Mac, a press ends at its release, or by the end of the Command that hid it" (
  steps: List<Step>,
) {
  var recorder = Recorder(), now = 0, is_command_down = false
  var down = Map<Finger, Size>(), hidden = List<Size>(), ends = Map<Size, (Int, Int)>()
  for step in steps {
    now += step.wait
    name = if step.finger == :command { "Meta" } else { step.finger.name }
    sent = event(name, name, F64(now))
    if step.finger == :command {
      is_command_down = not is_command_down
      if is_command_down {
        record_down(edit recorder, KeyEvent { ..sent, meta: true })
      } else {
        record_up(edit recorder, sent)
        for at in replace(edit hidden, []) { ends[at] = (recorder.presses[at].down_ms, now) }
      }
    } else if down.swap_remove(step.finger) is some(at) {
      if is_command_down {
        hidden.push(at)
      } else {
        record_up(edit recorder, sent)
        ends[at] = (now, now)
      }
    } else if not is_command_down {
      down[step.finger] = recorder.presses.size
      record_down(edit recorder, sent)
    }
  }

  presses = recorder.presses_at(now + 5000)
  for at, (earliest, latest) in ends { expect earliest <= presses[at].up_ms() <= latest }
}
