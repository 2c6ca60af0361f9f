// The page's own bounce filter. A shaking hand often clicks twice, and the second click would land
// on whatever the first one had brought under the pointer.
import browser
import widgets/list_keys

const settling_time = 400ms

var last_accepted: MonotonicTime? = none

pub fn is_settling() -> Bool {
  @last_accepted is some(last) and Clock.monotonic() - last < settling_time
}

pub fn accepts_click() -> Bool {
  if is_settling() { return false }
  @last_accepted = Clock.monotonic()
  true
}

// Keeps a held or bouncing key from running on through a row of tabs. A tab moves the focus by
// itself, even if its selection is refused, so the key is stopped before it gets there.
pub fn guard_tabs(row: HTMLElement) {
  row.on_keydown(event => {
    if list_keys.move_for(event.key, :row) is not none and (event.repeat or is_settling()) {
      event.prevent_default()
      event.stop_propagation()
    }
  }, capture: true)
}
