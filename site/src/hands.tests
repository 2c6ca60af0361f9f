// A person at the page, for the page tests.
import test_tabs { BrowserTab, css, wait }

// Clicks after a pause, since the page takes two quick clicks for a bounce.
pub fn choose(tab: BrowserTab, target: Str) {
  wait(500ms)
  tab.click(target)
}

pub fn strike(tab: BrowserTab, key: Str, after: Duration = 250ms, hold: Duration = 120ms) {
  wait(after)
  tab.key_down(key)
  wait(hold)
  tab.key_up(key)
}

pub fn type_steadily(tab: BrowserTab, text: Str) {
  for letter in text.chars {
    strike(tab, if letter == ' ' { "space" } else { "{letter}" })
  }
}

pub fn read_all(tab: BrowserTab, selector: Str) -> List<Text> { tab.texts(css(selector)) }
