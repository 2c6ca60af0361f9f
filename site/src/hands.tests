// A person at the page, for the page tests.
import json { Json }
import test_tabs { BrowserTab, css, open_blank_tab, open_tab, wait }
import ./rules/label { Label }
import ./rules/model { Touch, labels_of, presses_of }
import ./rules/passages { Passage }
import ./rules/press { Press }

// Clicks after a pause, since the page takes two quick clicks for a bounce.
pub fn choose(tab: BrowserTab, target: Str) {
  wait(500ms)
  tab.click(target)
}

pub fn strike(tab: BrowserTab, key: Str, after: Duration = 250ms, hold: Duration = 120ms) {
  wait(after)
  tab.key_down(key)
  wait(hold)
  tab.key_up(key)
}

// The key first repeats once it has been down for half a second, and then at each `interval`. It
// comes up `linger` after its last repeat.
pub fn hold_down(
  tab: BrowserTab,
  key: Str,
  repeats: Int,
  after: Duration = 500ms,
  interval: Duration = 50ms,
  linger: Duration = 50ms,
) {
  wait(after)
  tab.key_down(key)
  for nth in 0..repeats {
    wait(if nth == 0 { 500ms } else { interval })
    tab.key_repeat(key)
  }

  wait(linger)
  tab.key_up(key)
}

pub fn type_steadily(tab: BrowserTab, text: Str, after: Duration = 250ms, hold: Duration = 120ms) {
  for letter in text.chars {
    strike(tab, if letter == ' ' { "space" } else { "{letter}" }, after: after, hold: hold)
  }
}

// This is too slow for any press to look like a bounce or a brush, apart from each "+", which
// bounces the key before it.
pub fn type_slowly(tab: BrowserTab, script: Str, hold: Duration = 120ms) {
  var last = ""
  for sign in script.chars {
    if sign == '+' {
      type_steadily(tab, last, after: 60ms, hold: 60ms)
    } else {
      last = "{sign}"
      type_steadily(tab, last, after: 600ms, hold: hold)
    }
  }
}

pub fn read_all(tab: BrowserTab, selector: Str) -> List<Text> { tab.texts(css(selector)) }

// Types "all week the" as "aall wqeek theee". There's a bounce 40 ms after the a, a q that's
// brushed for 35 ms, and a last e that repeats twice. The double letters are each 250 ms apart.
pub fn type_shakily(tab: BrowserTab) {
  strike(tab, "a")
  strike(tab, "a", after: 40ms, hold: 80ms)
  type_steadily(tab, "ll w")
  strike(tab, "q", after: 10ms, hold: 35ms)
  type_steadily(tab, "eek th")
  hold_down(tab, "e", 2, after: 250ms, interval: 60ms, linger: 40ms)
}

pub fn keep(tab: BrowserTab) { choose(tab, "Keep this and type another") }

// The start of each recording in the person's list.
pub fn listed(tab: BrowserTab) -> List<Text> { read_all(tab, ".recordings .start") }

pub fn keep_each(tab: BrowserTab, texts: [Str]) {
  for text in texts {
    type_slowly(tab, text)
    keep(tab)
  }
}

// The whole sentences that many tests share.
pub type Sentence = bounces | light_slips | quick_double | light_b

pub fn type_sentence(tab: BrowserTab, sentence: Sentence) {
  match sentence {
    // The first sentence, with ten bounces.
    :bounces =>
      type_slowly(tab, "a+ll w+eek+ t+h+e b+ees+ h+a+v+e been" + Passage.garden.text[27..])

    // The second, with an x that's down for 40 ms after each of its first four spaces.
    :light_slips => {
      for word in ["three ", "yellow ", "ferries ", "pass "] {
        type_slowly(tab, word)
        type_slowly(tab, "x", hold: 40ms)
      }

      type_slowly(tab, Passage.harbor.text[26..])
    }

    // The second with no strays, though the second e of "three" is as quick as a bounce.
    :quick_double => type_slowly(tab, "thre+" + Passage.harbor.text[5..])

    // The third, with two bounces, and a b that's down for 40 ms.
    :light_b => {
      type_slowly(tab, "a+dd a+ little ")
      type_slowly(tab, "b", hold: 40ms)
      type_slowly(tab, Passage.kitchen.text[14..])
    }
  }
}

// Opens the page, types and keeps each of `kept`, and then types `current`.
pub fn open_with(kept: [Sentence] = [], current: Sentence? = none) -> BrowserTab {
  tab = open_tab("/")
  for sentence in kept {
    type_sentence(tab, sentence)
    keep(tab)
  }

  if current is some(sentence) { type_sentence(tab, sentence) }
  tab
}

// Types "all week t". Each press bounces, and those of the `light` letters are as brief as that.
pub fn type_ten_bounces(tab: BrowserTab, light: Str) {
  for letter in "all week t".chars {
    type_slowly(tab, "{letter}+", hold: if light.contains("{letter}") { 60ms } else { 120ms })
  }
}

// The advice's headline, and then its settings.
pub fn advised(tab: BrowserTab) -> Text { read_all(tab, ".advice :is(h3, .figure)").join(" | ") }

// What Check counts: meant, held for a double, bounce, brushed neighbor, held too long, other slip.
pub fn tally(tab: BrowserTab) -> Text { read_all(tab, ".tally b").join(" ") }

data SavedTyping is Json { step: Text, presses: List<Press>, corrections: Map<Size, Label> }

// Opens the page on a step, with these presses and their labels as the tab's current typing.
pub fn open_with_touches(touches: [Touch], step: Str) -> BrowserTab {
  saved = SavedTyping { step, presses: presses_of(touches), corrections: labels_of(touches) }
  tab = open_blank_tab()
  tab.store(:tab, "session", json.encode(saved))
  tab.visit("/")
  tab
}

pub fn expect_no_filter_is_needed(tab: BrowserTab) {
  for target in ["3. Compare", "4. Set up", "Mac", "Linux", "Windows"] {
    choose(tab, target)
    expect read_all(tab, ".advice h3") == ["There were no stray letters, so you need no filter."]
  }
}
