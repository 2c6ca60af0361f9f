// Passes the browser's key events to a recorder.
import ../rules/keyboard { code_of }
import ../rules/press { chars_of, typed }
import ../rules/recorder { Recorder }
import ./clock { whole_ms }

// A Tab that comes this soon after a letter is taken to have been brushed.
const brushed_tab_ms = 400

// Whether to keep the browser from acting on a key. A brushed Tab would give the focus to a button,
// which the next space would press.
pub fn is_part_of_typing(recorder: Recorder, event: KeyEvent) -> Bool {
  letter_of(event) is not none
    or (event.key == "Tab" and recorder.was_just_used(whole_ms(event.time_stamp), brushed_tab_ms))
}

// The letter that an event types. It's none for a shortcut, or for a key such as Tab.
pub fn letter_of(event: KeyEvent) -> Char? {
  claim every letter: Char { (result == some(letter)) == types(event, letter) }

  if event.meta or (event.ctrl and not event.alt) { return none }
  printed_on(event)
}

// Any one character counts, in any script. Windows reports AltGr, which types letters, as Ctrl
// with Alt.
pub spec fn types(event: KeyEvent, letter: Char) -> Bool {
  utf8_chars(event.key) == [Int(letter)] and not event.meta and (event.alt or not event.ctrl)
}

pub fn record_down(edit recorder: Recorder, event: KeyEvent) {
  // An event adds its letter to the recording, and nothing else does.
  spec is_stale = event.repeat and not (old recorder).is_down(key_code(event))
  claim every letter: Char {
    if types(event, letter) and not is_stale {
      typed(recorder.presses) == typed(old recorder.presses) + [letter]
        and recorder.presses[recorder.presses.size - 1].code == key_code(event)
    }
  }

  claim if is_stale or letter_of(event) is none { recorder.presses == old recorder.presses }

  // Only a repeat joins the press before it.
  claim if letter_of(event) is not none and not event.repeat {
    recorder.presses.size == old recorder.presses.size + 1
  }

  // A held key counts once, whatever comes between its repeats.
  claim recorder.presses_made()
    == (old recorder).presses_made() + if letter_of(event) is none or event.repeat { 0 } else { 1 }

  letter = letter_of(event) else return
  if event.repeat {
    recorder.key_repeat(key_code(event), letter, whole_ms(event.time_stamp))
  } else {
    recorder.key_down(key_code(event), letter, whole_ms(event.time_stamp))
  }
}

pub fn record_up(edit recorder: Recorder, event: KeyEvent) {
  claim typed(recorder.presses) == typed(old recorder.presses)
  claim not recorder.is_down(key_code(event))
  claim recorder.presses_made() == (old recorder).presses_made()

  // A Mac reports no letter's release while Command is down.
  if event.key == "Meta" { recorder.doubt_held_keys(whole_ms(event.time_stamp)) }
  recorder.key_up(key_code(event), whole_ms(event.time_stamp))
}

// Some remote desktops don't say which physical key it was.
fn key_code(event: KeyEvent) -> Text {
  claim if event.code is not "" | "Unidentified" { result == event.code }

  if event.code is "" | "Unidentified" and printed_on(event) is some(letter) {
    return code_of(letter)
  }

  event.code
}

fn printed_on(event: KeyEvent) -> Char? {
  [letter] = chars_of(event.key) else return none
  letter
}
