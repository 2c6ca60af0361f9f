// The clock that stamps the page's events.
import browser
import ../rules/press { Ms }

pub fn now() -> Ms { whole_ms(browser.window.performance.now()) }

pub fn whole_ms(time: F64) -> Ms { time.round().to_int() else panic("the clock gave no number") }

// In a page test, the browser's own events aren't stamped by this clock, so this goes by their age.
pub fn stamp_of(event: browser.Event) -> F64 {
  age = browser.Event("now").time_stamp - event.time_stamp
  max(0.0, browser.window.performance.now() - age)
}
