// The page's own bounce filter. A shaking hand often clicks twice, and the second click would land
// on whatever the first one had brought under the pointer.
//
// It goes by when each event happened, since a busy page only hears it later.
import browser
import widgets/list_keys
import ../rules/press { Ms }
import ./keys { whole_ms }

const settling_ms = 400

// A click, or a press of a key. `held_key` is that key until it comes up.
data Gesture { from_ms: Ms, to_ms: Ms, held_key: Text? = none }

// The one that's being handled, and the last one that acted.
var latest = Gesture { from_ms: 0, to_ms: 0 }
var accepted: Gesture? = none

fn is_settling() -> Bool {
  @accepted is some(accepted) and @latest.from_ms - accepted.to_ms < settling_ms
}

pub fn accepts_click() -> Bool {
  if is_settling() { return false }
  @accepted = @latest
  true
}

fn gesture_at(time: F64, held_key: Text? = none) -> Gesture {
  Gesture { from_ms: whole_ms(time), to_ms: whole_ms(time), held_key }
}

pub fn mouse_down(event: PointerEvent) {
  @latest = gesture_at(event.time_stamp)

  // A click that's ignored mustn't move the focus either.
  if is_settling() { event.prevent_default() }
}

pub fn mouse_up(event: PointerEvent) { @latest.to_ms = whole_ms(event.time_stamp) }

// A click that a key or a screen reader made has a count of 0, and no mouse events before it.
pub fn note_click(count: Int, time: F64) {
  if count == 0 { @latest = gesture_at(time, held_key: @latest.held_key) }
}

// Enter and the arrows act as they go down, but bounce after they come up.
pub fn key_up(event: KeyEvent) {
  if @latest.held_key == event.key { @latest.held_key = none }
  if @accepted is some(accepted) and accepted.held_key == event.key {
    @accepted = gesture_at(event.time_stamp)
  }
}

// Space only clicks as it comes up, so a key's bounce is stopped as it goes down.
pub fn guard_button(event: KeyEvent) {
  if event.key is not "Enter" | " " { return }
  if not event.repeat { @latest = gesture_at(event.time_stamp, held_key: event.key) }
  if is_settling() { event.prevent_default() }
}

// Keeps a held or bouncing key from running on through a row of tabs. A tab moves the focus by
// itself, even if its selection is refused, so the key is stopped before it gets there.
pub fn guard_tabs(row: HTMLElement) {
  row.on_click(event => note_click(event.detail, time_of(event)), capture: true)
  row.on_keydown(event => {
    if list_keys.move_for(event.key, :row) is none { return }
    @latest = gesture_at(time_of(event), held_key: event.key)
    if event.repeat or is_settling() {
      event.prevent_default()
      event.stop_propagation()
    }
  }, capture: true)
}

// In a page test, the browser's own events aren't stamped by the page's clock, so this goes by age.
fn time_of(event: Event) -> F64 {
  age = Event("now").time_stamp - event.time_stamp
  max(0.0, window.performance.now() - age)
}
