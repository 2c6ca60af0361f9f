// The page's own bounce filter. A shaking hand often clicks twice, and the second click would land
// on whatever the first one had brought under the pointer.

const settling_time = 400ms

var last_accepted: MonotonicTime? = none

pub fn is_settling() -> Bool {
  @last_accepted is some(last) and Clock.monotonic() - last < settling_time
}

pub fn accepts_click() -> Bool {
  if is_settling() { return false }
  @last_accepted = Clock.monotonic()
  true
}
