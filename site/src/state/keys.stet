// Passes the browser's key events to a recorder.
import browser
import ../rules/keyboard { code_of }
import ../rules/press { Ms, chars_of }
import ../rules/recorder { Recorder }

// The letter that an event types. It's none for a shortcut, or for a key such as Tab.
pub fn letter_of(event: KeyEvent) -> Char? {
  // Windows reports AltGr, which types letters, as Ctrl with Alt.
  if event.meta or (event.ctrl and not event.alt) { return none }
  [letter] = chars_of(event.key) else return none
  letter
}

pub fn record_down(edit recorder: Recorder, event: KeyEvent) {
  letter = letter_of(event) else return
  if event.repeat {
    recorder.key_repeat(key_code(event), letter, whole_ms(event.time_stamp))
  } else {
    recorder.key_down(key_code(event), letter, whole_ms(event.time_stamp))
  }
}

pub fn record_up(edit recorder: Recorder, event: KeyEvent) {
  recorder.key_up(key_code(event), whole_ms(event.time_stamp))
}

// The time on the clock that stamps the events.
pub fn now() -> Ms { whole_ms(browser.window.performance.now()) }

fn whole_ms(time: F64) -> Ms { time.round().to_int() else panic("the clock gave no number") }

// Some remote desktops don't say which physical key it was.
fn key_code(event: KeyEvent) -> Text {
  if event.code.is_empty() and letter_of(event) is some(letter) { return code_of(letter) }
  event.code
}
