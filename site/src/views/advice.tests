import test_tabs { BrowserTab, css, open_tab }
import ../hands {
  choose, open_with, read_all, strike, tally, type_shakily, type_slowly, type_steadily,
  type_ten_bounces,
}
import ../rules/passages { Passage }

with test_tabs

test "the advice is the gentlest that removes every stray, and follows a correction" {
  tab = open_tab("/")
  type_shakily(tab)
  choose(tab, "3. Compare")
  expect read_all(tab, ".advice h3") == ["These settings leave nothing to fix, instead of 4."]
  expect read_all(tab, ".advice .figure") == ["50 ms", "50 ms", "Type once"]
  expect read_all(tab, ".advice .swallowed") == ["Every letter you meant gets through."]
  expect tab.has_text(css(".advice"), "only a rough guess")

  choose(tab, "2. Check")
  choose(tab, "Meant")
  choose(tab, "Find my settings")
  expect read_all(tab, ".advice h3") == ["These settings leave nothing to fix, instead of 3."]
  expect read_all(tab, ".advice .figure") == ["50 ms", "Off", "Type once"]
}

test "every intended letter that the advice swallows is shown in its word" {
  tab = open_tab("/")
  strike(tab, "a")
  for _ in 0..3 { strike(tab, "a", after: 80ms) }
  strike(tab, "l")
  strike(tab, "l", after: 70ms)
  type_steadily(tab, " wee")
  strike(tab, "k", hold: 20ms)
  for key in ["j", "i"] { strike(tab, key, after: 10ms, hold: 25ms) }
  type_steadily(tab, " t")
  choose(tab, "3. Compare")
  expect read_all(tab, ".advice h3") == ["These settings leave 2 letters to fix, instead of 5."]
  expect read_all(tab, ".advice .figure") == ["30 ms", "100 ms"]
  expect read_all(tab, ".advice .swallowed p") == ["This would swallow 2 letters that you meant:"]
  expect read_all(tab, ".advice li")
    == ["all The “l” came 70 ms after the last.", "week The “k” was down for 20 ms."]
}

test "a swallowed letter is shown even when it needs no fixing" {
  tab = open_tab("/")
  strike(tab, "a", hold: 20ms)
  strike(tab, "a", after: 60ms)
  strike(tab, "l")
  strike(tab, "l", after: 30ms)
  strike(tab, "k", after: 10ms, hold: 20ms)
  choose(tab, "3. Compare")
  expect read_all(tab, ".advice h3") == ["These settings leave nothing to fix, instead of 2."]
  expect read_all(tab, ".advice mark") == ["a"]
  expect tab.has_text(css(".advice"), "A stray press happens to fill in for 1 of these.")
}

test "the advice can come from the far corner of the grid" {
  tab = open_tab("/")
  strike(tab, "a", hold: 350ms)
  strike(tab, "a", after: 400ms, hold: 350ms)
  strike(tab, "s", after: 10ms, hold: 250ms)
  choose(tab, "3. Compare")
  expect read_all(tab, ".advice h3") == ["These settings leave nothing to fix, instead of 2."]
  expect read_all(tab, ".advice .figure") == ["300 ms", "500 ms"]
}

test "steady hands are told to leave the filters off" {
  tab = open_tab("/")
  type_steadily(tab, "all week the bees have been buzzing in the apple trees, so i")
  choose(tab, "3. Compare")
  expect read_all(tab, ".advice h3") == ["There were no stray letters, so you need no filter."]
  expect not tab.has_text(css(".advice"), "only a rough guess")

  choose(tab, "1. Type")
  type_steadily(tab, "x will")
  choose(tab, "3. Compare")
  expect tab.has_text(css(".advice h3"), "leave them off")
  expect read_all(tab, ".advice .figure") == ["Off", "Off"]
}

test "with more brushes than letters, Windows isn't told to block the whole keyboard" {
  tab = open_tab("/")
  for (key, brushes) in [("a", "qz"), ("l", "op"), ("l", "op")] {
    strike(tab, key, after: 1500ms)
    for brushed in brushes.chars { strike(tab, "{brushed}", after: 10ms, hold: 30ms) }
  }

  // Its shortest hold, 300 ms, would leave just 3 letters to fix instead of 6, by blocking all 9.
  choose(tab, "4. Set up")
  choose(tab, "Linux")
  expect read_all(tab, ".advice .figure") == ["50 ms", "Off"]
  choose(tab, "Windows")
  expect read_all(tab, ".advice .figure") == ["Off", "Off"]
}

test "typing that matches nothing in the sentence isn't cured by blocking all of it" {
  tab = open_tab("/")
  type_steadily(tab, "фдд")
  choose(tab, "3. Compare")
  expect read_all(tab, ".advice .figure") == ["Off", "Off"]
}

const sentence = Passage.garden.text

fn expect_no_filter_is_needed(tab: BrowserTab) {
  for target in ["3. Compare", "4. Set up", "Mac", "Linux", "Windows"] {
    choose(tab, target)
    expect read_all(tab, ".advice h3") == ["There were no stray letters, so you need no filter."]
  }
}

test "typing the sentence twice needs no filter, whichever copy is the lighter" {
  set_time_limit(120s)
  (first, second) = each((120ms, 80ms), (80ms, 120ms))
  tab = open_tab("/")
  type_slowly(tab, sentence, hold: first)
  type_slowly(tab, " {sentence}", hold: second)
  choose(tab, "2. Check")
  expect tally(tab) == "233 0 0 0 0 0"
  expect_no_filter_is_needed(tab)
}

fn open_with_light_letters(extra: Str) -> BrowserTab {
  tab = open_tab("/")
  type_slowly(tab, "all ")
  type_slowly(tab, extra, hold: 40ms)
  type_slowly(tab, sentence[4..])
  tab
}

test "two letters that aren't in the sentence are slips" {
  tab = open_with_light_letters("mx")
  choose(tab, "2. Check")
  expect tally(tab) == "116 0 0 0 0 2"
  choose(tab, "3. Compare")
  expect read_all(tab, ".advice h3") == ["These settings leave nothing to fix, instead of 2."]
  expect read_all(tab, ".advice .figure") == ["50 ms", "Off"]
}

test "three letters that aren't in the sentence are meant, until each is corrected" {
  tab = open_with_light_letters("mxq")
  choose(tab, "2. Check")
  expect tally(tab) == "119 0 0 0 0 0"
  expect_no_filter_is_needed(tab)

  choose(tab, "2. Check")
  for press in ["Press 5, “m”, Meant", "Press 6, “x”, Meant", "Press 7, “q”, Meant"] {
    choose(tab, press)
    choose(tab, "Other slip")
  }

  choose(tab, "3. Compare")
  expect read_all(tab, ".advice h3") == ["These settings leave nothing to fix, instead of 3."]
  expect read_all(tab, ".advice .figure") == ["50 ms", "Off"]
}

test "letters that were meant after the sentence's end are listed if they'd be swallowed" {
  tab = open_with(current: :bounces)
  type_slowly(tab, " ok", hold: 60ms)
  choose(tab, "3. Compare")
  expect read_all(tab, ".advice h3") == ["These settings leave nothing to fix, instead of 10."]
  expect read_all(tab, ".advice .figure") == ["Off", "100 ms"]

  for target in ["4. Set up", "Mac"] { choose(tab, target) }
  expect read_all(tab, ".advice h3") == ["These settings leave 3 letters to fix, instead of 10."]
  expect read_all(tab, ".advice .figure") == ["70 ms", "Off"]
  expect read_all(tab, ".advice li") == [
    "little.␣ The space was down for 60 ms.",
    "ok The “o” was down for 60 ms.",
    "ok The “k” was down for 60 ms.",
  ]
}

test "after a few skipped words, every press is meant, and the mark reaches the end" {
  tab = open_tab("/")
  type_steadily(tab, sentence.replace("and sit a ", ""))
  expect read_all(tab, ".copied") == [sentence]
  choose(tab, "2. Check")
  expect tally(tab) == "106 0 0 0 0 0"
  expect_no_filter_is_needed(tab)
}

test "after a skipped line, the mark follows the typing, and a lighter touch needs no filter" {
  tab = open_tab("/")
  type_steadily(tab, "all week the bees ")
  type_steadily(tab, "coffee ", hold: 80ms)
  expect read_all(tab, ".copied") == [sentence[..81]]
  type_steadily(tab, "across the grass and sit a little.", hold: 80ms)
  choose(tab, "2. Check")
  expect tally(tab) == "59 0 0 0 0 0"
  expect_no_filter_is_needed(tab)
}

fn open_with_ten_bounces(light: Str) -> BrowserTab {
  tab = open_tab("/")
  type_ten_bounces(tab, light)
  choose(tab, "3. Compare")
  expect read_all(tab, ".advice h3") == ["These settings leave nothing to fix, instead of 10."]
  expect read_all(tab, ".advice .figure") == ["Off", "100 ms"]
  tab
}

fn shade_of_hold(tab: BrowserTab, shade: Str) -> List<Text> {
  read_all(tab, `.shade-` + shade + `[aria-label^="Hold 70 ms, delay off:"]`)
}

test "a filter that loses two letters in ten is advised, and shaded as good" {
  tab = open_with_ten_bounces("aw")
  expect shade_of_hold(tab, "good") == ["2"]
  for target in ["4. Set up", "Mac"] { choose(tab, target) }
  expect read_all(tab, ".advice h3") == ["These settings leave 2 letters to fix, instead of 10."]
  expect read_all(tab, ".advice .figure") == ["70 ms", "Off"]
  expect read_all(tab, ".advice mark") == ["a", "w"]
}

test "a filter that loses three letters in ten isn't advised, and is shaded as worse" {
  tab = open_with_ten_bounces("awk")
  for target in ["4. Set up", "Mac"] { choose(tab, target) }
  expect read_all(tab, ".advice .figure") == ["Off", "Off"]
  expect tab.has_text(css(".advice h3"), "leave them off")
  choose(tab, "3. Compare")
  expect shade_of_hold(tab, "worse") == ["3"]
  expect tab.has_text(css(".grid"), "retype more than one in five")
}
