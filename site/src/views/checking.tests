import test_tabs { BrowserTab, css, open_tab, wait }
import ../hands {
  choose, expect_no_filter_is_needed, read_all, tally, type_shakily, type_slowly, type_steadily,
}
import ../rules/passages { Passage }

with test_tabs

const sentence = Passage.garden.text

fn open_checking() -> BrowserTab {
  tab = open_tab("/")
  type_shakily(tab)
  choose(tab, "I’m done typing")
  tab
}

fn inspected(tab: BrowserTab) -> Text { read_all(tab, ".inspector h3, .evidence").join(" ") }

test "each kind of stray is labeled, with its timing" {
  tab = open_checking()
  expect read_all(tab, ".tally li") == [
    "Meant 11",
    "Held for a double 0",
    "Bounce 1",
    "Brushed neighbor 1",
    "Held too long 1",
    "Other slip 0",
  ]
  expect read_all(tab, ".word .keycap > span").join("") == "aall␣wqeek␣the×3"
  expect inspected(tab) == "Press 2 of 14: “a” Down for 80 ms, 40 ms after the same key came up."
  choose(tab, "Next stray")
  expect inspected(tab) == "Press 7 of 14: “q” Down for 35 ms, along with its neighbor, “w”."
  choose(tab, "Next stray")
  expect inspected(tab) == "Press 14 of 14: “e” Down for 600 ms."
  expect tab.is_disabled("Next stray") and tab.is_disabled("Next press")
  choose(tab, "Previous stray")
  choose(tab, "Previous press")
  expect inspected(tab).starts_with("Press 6 of 14: “w”")
}

test "the timeline draws the chosen press to scale, among its neighbors" {
  tab = open_checking()
  choose(tab, "Press 14, “e”, Held too long")

  // The picture is 400 wide and spans 2,000 ms, of which the press is the middle 600.
  expect tab.attribute(css(".inspected rect"), "x") == "140"
  expect tab.attribute(css(".inspected rect"), "width") == "120"
  expect tab.count(css(".inspected circle")) == 2
  expect read_all(tab, ".timeline text") == ["t", "h", "e"]
}

test "a correction changes one label, and outlasts more typing" {
  tab = open_checking()
  choose(tab, "Press 7, “q”, Brushed neighbor")
  choose(tab, "Other slip")
  expect tab.attribute("Other slip", "aria-pressed") == "true"
  choose(tab, "1. Type")
  type_steadily(tab, " b")
  choose(tab, "2. Check")
  expect tally(tab) == "13 0 1 0 1 1"
  expect tab.is_visible("Press 7, “q”, Other slip")
}

test "a held key can be marked as wanted twice, which outlasts a reload" {
  tab = open_checking()
  choose(tab, "Press 14, “e”, Held too long")
  choose(tab, "Held for a double")
  tab.reload()
  choose(tab, "3. Compare")
  choose(tab, "Every filter off")
  expect read_all(tab, ".sent .fate-left_in") == ["a", "q", "e"]
}

test "a key that's still down when typing ends is let go then, and later keys aren't recorded" {
  tab = open_tab("/")
  expect tab.is_disabled("2. Check")
  tab.key_down("a")
  choose(tab, "I’m done typing")
  wait(3s)
  tab.key_up("a")
  type_steadily(tab, "ll")
  expect inspected(tab) == "Press 1 of 1: “a” Down for 500 ms."
}

test "a key that's let go in another window doesn't count as held all that time" {
  tab = open_tab("/")
  tab.key_down("a")
  wait(200ms)
  tab.hide()
  wait(5s)
  tab.show()
  choose(tab, "I’m done typing")
  expect inspected(tab) == "Press 1 of 1: “a” Down for 200 ms."
}

test "a key that's down when the page is reloaded keeps the time that it had been down" {
  tab = open_tab("/")
  tab.key_down("a")
  wait(200ms)
  tab.reload()
  choose(tab, "I’m done typing")
  expect inspected(tab) == "Press 1 of 1: “a” Down for 200 ms."
}

test "typing the sentence twice needs no filter, whichever copy is the lighter" {
  set_time_limit(120s)
  (first, second) = each((120ms, 80ms), (80ms, 120ms))
  tab = open_tab("/")
  type_slowly(tab, sentence, hold: first)
  type_slowly(tab, " {sentence}", hold: second)
  choose(tab, "2. Check")
  expect tally(tab) == "233 0 0 0 0 0"
  expect_no_filter_is_needed(tab)
}

fn open_with_light_letters(extra: Str) -> BrowserTab {
  tab = open_tab("/")
  type_slowly(tab, "all ")
  type_slowly(tab, extra, hold: 40ms)
  type_slowly(tab, sentence[4..])
  tab
}

test "two letters that aren't in the sentence are slips" {
  tab = open_with_light_letters("mx")
  choose(tab, "2. Check")
  expect tally(tab) == "116 0 0 0 0 2"
  choose(tab, "3. Compare")
  expect read_all(tab, ".advice h3") == ["These settings leave nothing to fix, instead of 2."]
  expect read_all(tab, ".advice .figure") == ["50 ms", "Off"]
}

test "three letters that aren't in the sentence are meant, until each is corrected" {
  tab = open_with_light_letters("mxq")
  choose(tab, "2. Check")
  expect tally(tab) == "119 0 0 0 0 0"
  expect_no_filter_is_needed(tab)

  choose(tab, "2. Check")
  for press in ["Press 5, “m”, Meant", "Press 6, “x”, Meant", "Press 7, “q”, Meant"] {
    choose(tab, press)
    choose(tab, "Other slip")
  }

  choose(tab, "3. Compare")
  expect read_all(tab, ".advice h3") == ["These settings leave nothing to fix, instead of 3."]
  expect read_all(tab, ".advice .figure") == ["50 ms", "Off"]
}
