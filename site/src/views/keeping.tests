import json
import test_tabs { css, open_blank_tab, open_tab, role, wait }
import ../hands {
  choose, keep, keep_each, listed, open_with_touches, read_all, type_shakily, type_slowly,
}
import ../rules/filter { no_filter }
import ../rules/model { Touches, labels_of, presses_of, send }
import ../rules/press { text_of }
import ../state/shelf { Kept }

with test_tabs

const keep_button = "Keep this and type another"

test "Type, Compare and Set up keep the typing, and open an empty one on the next sentence" {
  step = each("1. Type", "3. Compare", "4. Set up")
  tab = open_tab("/")
  expect not tab.is_visible(keep_button)
  type_shakily(tab)
  choose(tab, step)
  keep(tab)
  expect tab.is_visible("Just start typing.") and tab.is_focused("Your typing")
  expect tab.has_text(css(".passage"), "yellow ferries")
  expect listed(tab) == ["aall wqeek theee"]
  expect not tab.is_visible(keep_button)
}

test "the list is numbered from the oldest, with dates and times, and the current typing last" {
  tab = open_tab("/")
  keep_each(tab, ["all"])
  wait(26h)
  keep_each(tab, ["three"])
  type_slowly(tab, "add a")
  expect listed(tab) == ["all", "three", "add a"]
  expect read_all(tab, ".recordings .name") == [
    "Recording 1 Kept Mar 1, 2027, 9:00 AM",
    "Recording 2 Kept Mar 2, 2027, 11:00 AM",
    "Recording 3 Current typing, not kept",
  ]
}

test "kept recordings outlast the tab, and the current typing doesn't" {
  first = open_tab("/")
  choose(first, "Another sentence")
  keep_each(first, ["three"])
  type_slowly(first, "add a")
  expect first.has_text(css("footer"), "even after it’s closed")
  first.close()
  tab = open_tab("/")
  expect listed(tab) == ["three"]
  expect tab.has_text(css(".passage"), "little butter")
}

test "starting over erases only the current typing, and stays on its sentence" {
  tab = open_tab("/")
  keep_each(tab, ["all"])
  choose(tab, "Another sentence")
  type_slowly(tab, "add a")
  for target in ["Start over", "Erase it"] { choose(tab, target) }
  expect listed(tab) == ["all"]
  expect tab.has_text(css(".passage"), "little butter")
}

test "a recording that the browser won't store is refused, and stays as the current typing" {
  tab = open_tab("/")
  keep_each(tab, ["all"])
  type_slowly(tab, "three")
  tab.set_storage_full(true)
  keep(tab)
  expect tab.has_text(css(".refusal"), "the browser wouldn’t store it")
  expect read_all(tab, ".typed-text") == ["three"]
  expect listed(open_tab("/")) == ["all"]

  tab.set_storage_full(false)
  type_slowly(tab, " y")
  keep(tab)
  expect listed(open_tab("/")) == ["all", "three y"] and tab.count(css(".refusal")) == 0
}

test "two tabs that type at once keep both recordings, each with its own sentence" {
  (one, other) = (open_tab("/"), open_tab("/"))
  type_slowly(one, "all")
  type_slowly(other, "all week")
  keep(one)
  expect other.has_text(css(".passage"), "all week the bees")
  other.click(keep_button)
  for tab in [one, other] {
    expect listed(tab) == ["all", "all week"]
    expect tab.has_text(css(".passage"), "yellow ferries")
  }
}

// A kept "a", as this version stores it.
fn stored(turn: Int, year: Int) -> Text {
  `{"turn":`
    + "{turn}"
    + `,"kept_at":"`
    + "{year}"
    + `-01-01T00:00:00Z","passage":"garden",`
    + `"presses":[{"code":"KeyA","letter":"a","down_ms":0,"hold_ms":120,"repeats":[]}],`
    + `"corrections":[]}`
}

test "a tab that hasn't heard of the others' recordings loses none, and refuses a seventh" {
  count = each(5, 6)
  tab = open_tab("/")
  type_slowly(tab, "all w")
  for turn in 1..=count {
    tab.store(:unsent, "kept/{turn}", stored(turn, 2026), is_heard: false)
  }

  keep(tab)
  expect listed(tab) == List<Text>.filled(count, "a") + ["all w"]
  expect tab.count(role(:alert), showing: "only 6 recordings can be") == count - 5
  expect listed(open_tab("/")).size == 6
}

test "a recording comes last though the clock was set back, and a damaged one is left alone" {
  tab = open_tab("/")
  tab.store(:unsent, "kept/early", stored(1, 2099))
  tab.store(:unsent, "kept/damaged", "\{")
  keep_each(tab, ["three"])
  expect listed(tab) == ["a", "three"]
  expect tab.stored(:unsent, "kept/damaged") == "\{"
}

test "work that was saved before recordings could be kept opens as the current typing" {
  tab = open_blank_tab()
  saved = `{"step":"typing","passage":"kitchen","presses":[`
    + `{"code":"KeyA","letter":"a","down_ms":750,"hold_ms":120,"repeats":[]}],`
    + `"corrections":[],"is_example":false,"computer":"windows"}`
  tab.store(:tab, "session", saved)
  tab.visit("/")
  expect read_all(tab, ".recordings .name") == ["Recording 1 Current typing, not kept"]
  expect read_all(tab, ".typed-text") == ["a"] and tab.has_text(css(".passage"), "little butter")
  keep(tab)
  expect listed(tab) == ["a"] and tab.has_text(css(".passage"), "all week the bees")
}

test "a kept recording replays in a later tab just as it was typed, with any key still down" {
  tab = open_tab("/")
  for key in ["é", "ctrl+alt+@", "ж", "shift+a", `"`, `\`] { tab.press(key) }
  type_shakily(tab)
  tab.key_down("k")
  keep(tab)
  tab.key_repeat("k")
  expect tab.is_visible("Just start typing.")
  tab.close()
  later = open_tab("/")
  for target in ["3. Compare", "Every filter off"] { choose(later, target) }
  expect read_all(later, ".screen") == [`é@жA"\aall wqeek theeek`]
  for target in ["2. Check", "Press 21, “k”, Other slip"] { choose(later, target) }
  expect later.has_text(css(".evidence"), "Down for 500 ms")
}

test "any typing is stored with every press, time and correction as it was" (touches: Touches) {
  set_time_limit(5m)
  presses = presses_of(touches)
  tab = open_with_touches(touches, "typing")
  keep(tab)
  tab.reload()
  texts = tab.stored_keys(:unsent).filter_map(key => tab.stored(:unsent, key))
  expect texts.map(text => json.decode<Kept>(text)).map(it => (it.presses, it.corrections))
    == [(presses, labels_of(touches))]
  expect listed(tab) == [text_of(send(presses, no_filter).map(it => it.letter))]
}
