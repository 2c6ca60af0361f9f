// The page's own bounce filter. A shaking hand often clicks twice, and the second click would land
// on whatever the first one had brought under the pointer.

const settling_time = 400ms

var last_accepted: MonotonicTime? = none

pub fn accepts_click() -> Bool {
  now = Clock.monotonic()
  if @last_accepted is some(last) and now - last < settling_time { return false }
  @last_accepted = now
  true
}
