import test_tabs { css, open_tab, role, wait }
import ../hands {
  advised, choose, expect_no_filter_is_needed, read_all, strike, tally, type_slowly, type_steadily,
}
import ../rules/passages { Passage }

with test_tabs

const sentence = Passage.garden.text

test "the box shows every letter, and the passage keeps its place through the strays" {
  tab = open_tab("/")
  expect tab.is_focused("Your typing")
  type_steadily(tab, "aalll wq")
  tab.key_down("e")
  tab.key_repeat("e")
  tab.key_repeat("e")
  tab.key_up("e")
  type_steadily(tab, "k ")
  expect read_all(tab, ".typed-text") == ["aalll wqeeek"]
  expect read_all(tab, ".copied") == ["all week"]
  expect read_all(tab, "mark") == ["t"]
}

test "Backspace and shortcuts change nothing, and Backspace is explained" {
  tab = open_tab("/")
  type_steadily(tab, "ak")
  for key in ["backspace", "ctrl+a", "enter", "left"] { tab.press(key) }
  expect read_all(tab, ".typed-text") == ["ak"]
  expect tab.has_text(role(:status), "Backspace is off here")
}

test "letters from other layouts and from AltGr are shown, saved and replayed" {
  tab = open_tab("/")
  for key in ["é", "ctrl+alt+@", "ж", "meta+a", "ctrl+alt+€", "shift+a"] { tab.press(key) }
  expect read_all(tab, ".typed-text") == ["é@ж€A"]
  tab.reload()
  choose(tab, "3. Compare")
  choose(tab, "Every filter off")
  expect read_all(tab, ".screen") == ["é@ж€A"]
}

test "capitals are followed like small letters, and replayed as capitals" {
  tab = open_tab("/")
  type_slowly(tab, "A+LL WEEK")
  expect read_all(tab, ".copied") == ["all week"]
  choose(tab, "2. Check")
  expect tally(tab) == "8 0 1 0 0 0"
  choose(tab, "3. Compare")
  expect advised(tab) == "These settings leave nothing to fix, instead of 1. | Off | 100 ms"
  expect read_all(tab, ".screen") == ["ALL WEEK"]
  choose(tab, "Every filter off")
  expect read_all(tab, ".screen") == ["AALL WEEK"]
}

test "typing goes on after a stray click or a brushed Tab" {
  tab = open_tab("/")
  type_steadily(tab, "all")
  tab.click(css("h1"))
  type_steadily(tab, " w")
  strike(tab, "tab", after: 500ms)
  type_steadily(tab, "eek t")
  expect read_all(tab, ".typed-text") == ["all week t"]
}

test "a space after a brushed Tab is typed, and doesn't end the typing" {
  tab = open_tab("/")
  type_steadily(tab, "all")
  strike(tab, "tab", after: 20ms, hold: 30ms)
  type_steadily(tab, " week")
  expect read_all(tab, ".typed-text") == ["all week"]
}

test "after declining to start over, a space is typed, and doesn't ask again" {
  tab = open_tab("/")
  type_steadily(tab, "all")
  choose(tab, "Start over")
  choose(tab, "Don’t erase")
  wait(1s)
  type_steadily(tab, " week")
  expect read_all(tab, ".typed-text") == ["all week"]
}

test "a shaky double click changes the sentence just once" {
  tab = open_tab("/")
  tab.double_click("Another sentence")
  expect tab.has_text(css(".passage"), "yellow ferries")
  wait(1s)
  tab.press_in("Another sentence", "space")
  expect tab.has_text(css(".passage"), "little butter")
}

test "starting over asks first" {
  tab = open_tab("/")
  type_steadily(tab, "all")
  choose(tab, "Start over")
  choose(tab, "Don’t erase")
  expect read_all(tab, ".typed-text") == ["all"]
  choose(tab, "Start over")
  choose(tab, "Erase it")
  expect tab.is_visible("Just start typing.") and tab.is_focused("Your typing")
}

test "a stuck key fills the recording, and the page says so and goes on" {
  set_time_limit(120s)
  tab = open_tab("/")
  tab.key_down("a")
  for _ in 0..1510 { tab.key_repeat("a") }
  expect tab.has_text(role(:status), "The recording is full")
  choose(tab, "3. Compare")
  expect read_all(tab, ".advice h3") == ["These settings leave nothing to fix, instead of 1499."]
}

test "after a few skipped words, every press is meant, and the mark reaches the end" {
  tab = open_tab("/")
  type_steadily(tab, sentence.replace("and sit a ", ""))
  expect read_all(tab, ".copied") == [sentence]
  choose(tab, "2. Check")
  expect tally(tab) == "106 0 0 0 0 0"
  expect_no_filter_is_needed(tab)
}

test "after a skipped line, the mark follows the typing, and a lighter touch needs no filter" {
  tab = open_tab("/")
  type_steadily(tab, "all week the bees ")
  type_steadily(tab, "coffee ", hold: 80ms)
  expect read_all(tab, ".copied") == [sentence[..81]]
  type_steadily(tab, "across the grass and sit a little.", hold: 80ms)
  choose(tab, "2. Check")
  expect tally(tab) == "59 0 0 0 0 0"
  expect_no_filter_is_needed(tab)
}
