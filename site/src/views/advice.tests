import test_tabs { BrowserTab, css, open_tab }
import ../hands {
  advised, choose, keep, keep_each, open_with, read_all, strike, type_sentence, type_shakily,
  type_slowly, type_steadily, type_ten_bounces,
}
import ../rules/passages { Passage }

with test_tabs

test "the advice is the gentlest that removes every stray, and follows a correction" {
  tab = open_tab("/")
  type_shakily(tab)
  choose(tab, "3. Compare")
  expect read_all(tab, ".advice h3") == ["These settings leave nothing to fix, instead of 4."]
  expect read_all(tab, ".advice .figure") == ["50 ms", "50 ms", "Type once"]
  expect read_all(tab, ".advice .swallowed") == ["Every letter you meant gets through."]
  expect tab.has_text(css(".advice"), "only a rough guess")
  expect tab.has_text(css(".invitation"), "Keep it, and come back to type on another day")

  choose(tab, "2. Check")
  choose(tab, "Meant")
  choose(tab, "Find my settings")
  expect read_all(tab, ".advice h3") == ["These settings leave nothing to fix, instead of 3."]
  expect read_all(tab, ".advice .figure") == ["50 ms", "Off", "Type once"]
}

test "every intended letter that the advice swallows is shown in its word" {
  tab = open_tab("/")
  strike(tab, "a")
  for _ in 0..3 { strike(tab, "a", after: 80ms) }
  strike(tab, "l")
  strike(tab, "l", after: 70ms)
  type_steadily(tab, " wee")
  strike(tab, "k", hold: 20ms)
  for key in ["j", "i"] { strike(tab, key, after: 10ms, hold: 25ms) }
  type_steadily(tab, " t")
  choose(tab, "3. Compare")
  expect read_all(tab, ".advice h3") == ["These settings leave 2 letters to fix, instead of 5."]
  expect read_all(tab, ".advice .figure") == ["30 ms", "100 ms"]
  expect read_all(tab, ".advice .swallowed p") == ["This would swallow 2 letters that you meant:"]
  expect read_all(tab, ".advice li")
    == ["all The “l” came 70 ms after the last.", "week The “k” was down for 20 ms."]
}

test "a swallowed letter is shown even when it needs no fixing" {
  tab = open_tab("/")
  strike(tab, "a", hold: 20ms)
  strike(tab, "a", after: 60ms)
  strike(tab, "l")
  strike(tab, "l", after: 30ms)
  strike(tab, "k", after: 10ms, hold: 20ms)
  choose(tab, "3. Compare")
  expect read_all(tab, ".advice h3") == ["These settings leave nothing to fix, instead of 2."]
  expect read_all(tab, ".advice mark") == ["a"]
  expect tab.has_text(css(".advice"), "A stray press happens to fill in for 1 of these.")
}

test "the advice can come from the far corner of the grid" {
  tab = open_tab("/")
  strike(tab, "a", hold: 350ms)
  strike(tab, "a", after: 400ms, hold: 350ms)
  strike(tab, "s", after: 10ms, hold: 250ms)
  choose(tab, "3. Compare")
  expect read_all(tab, ".advice h3") == ["These settings leave nothing to fix, instead of 2."]
  expect read_all(tab, ".advice .figure") == ["300 ms", "500 ms"]
}

test "steady hands are told to leave the filters off" {
  tab = open_tab("/")
  type_steadily(tab, "all week the bees have been buzzing in the apple trees, so i")
  choose(tab, "3. Compare")
  expect read_all(tab, ".advice h3") == ["There were no stray letters, so you need no filter."]
  expect not tab.has_text(css(".advice"), "only a rough guess")

  choose(tab, "1. Type")
  type_steadily(tab, "x will")
  choose(tab, "3. Compare")
  expect tab.has_text(css(".advice h3"), "leave them off")
  expect read_all(tab, ".advice .figure") == ["Off", "Off"]
}

test "with more brushes than letters, Windows isn't told to block the whole keyboard" {
  tab = open_tab("/")
  for (key, brushes) in [("a", "qz"), ("l", "op"), ("l", "op")] {
    strike(tab, key, after: 1500ms)
    for brushed in brushes.chars { strike(tab, "{brushed}", after: 10ms, hold: 30ms) }
  }

  // Its shortest hold, 300 ms, would leave just 3 letters to fix instead of 6, by blocking all 9.
  choose(tab, "4. Set up")
  choose(tab, "Linux")
  expect read_all(tab, ".advice .figure") == ["50 ms", "Off"]
  choose(tab, "Windows")
  expect read_all(tab, ".advice .figure") == ["Off", "Off"]
}

test "typing that matches nothing in the sentence isn't cured by blocking all of it" {
  tab = open_tab("/")
  type_steadily(tab, "фдд")
  choose(tab, "3. Compare")
  expect read_all(tab, ".advice .figure") == ["Off", "Off"]
}

test "letters that were meant after the sentence's end are listed if they'd be swallowed" {
  tab = open_with(current: :bounces)
  type_slowly(tab, " ok", hold: 60ms)
  choose(tab, "3. Compare")
  expect read_all(tab, ".advice h3") == ["These settings leave nothing to fix, instead of 10."]
  expect read_all(tab, ".advice .figure") == ["Off", "100 ms"]

  for target in ["4. Set up", "Mac"] { choose(tab, target) }
  expect read_all(tab, ".advice h3") == ["These settings leave 3 letters to fix, instead of 10."]
  expect read_all(tab, ".advice .figure") == ["70 ms", "Off"]
  expect read_all(tab, ".advice li") == [
    "little.␣ The space was down for 60 ms.",
    "ok The “o” was down for 60 ms.",
    "ok The “k” was down for 60 ms.",
  ]
}

fn open_with_ten_bounces(light: Str) -> BrowserTab {
  tab = open_tab("/")
  type_ten_bounces(tab, light)
  choose(tab, "3. Compare")
  expect read_all(tab, ".advice h3") == ["These settings leave nothing to fix, instead of 10."]
  expect read_all(tab, ".advice .figure") == ["Off", "100 ms"]
  tab
}

fn shade_of_hold(tab: BrowserTab, shade: Str) -> List<Text> {
  read_all(tab, `.shade-` + shade + `[aria-label^="Hold 70 ms, delay off:"]`)
}

test "a filter that loses two letters in ten is advised, and shaded as good" {
  tab = open_with_ten_bounces("aw")
  expect shade_of_hold(tab, "good") == ["2"]
  for target in ["4. Set up", "Mac"] { choose(tab, target) }
  expect read_all(tab, ".advice h3") == ["These settings leave 2 letters to fix, instead of 10."]
  expect read_all(tab, ".advice .figure") == ["70 ms", "Off"]
  expect read_all(tab, ".advice mark") == ["a", "w"]
}

test "a filter that loses three letters in ten isn't advised, and is shaded as worse" {
  tab = open_with_ten_bounces("awk")
  for target in ["4. Set up", "Mac"] { choose(tab, target) }
  expect read_all(tab, ".advice .figure") == ["Off", "Off"]
  expect tab.has_text(css(".advice h3"), "leave them off")
  choose(tab, "3. Compare")
  expect shade_of_hold(tab, "worse") == ["3"]
  expect tab.has_text(css(".grid"), "retype more than one in five")
}

test "a correction to the example changes its advice, on Compare and for each computer" {
  tab = open_tab("/")
  choose(tab, "See an example")
  expect read_all(tab, ".inspector h3") == ["Press 2 of 132: “a”"]
  for target in ["Meant", "3. Compare"] { choose(tab, target) }
  expect advised(tab)
    == "These settings leave 2 letters to fix, instead of 23. | 50 ms | 100 ms | Type once"
  expect read_all(tab, ".advice .in-word") == ["aall", "will"]
  expect read_all(tab, ".advice mark") == ["a", "l"]
  expect read_all(tab, ".advice li")[0].ends_with("ms after the last.")
  expect tab.count(css(".advice .warning")) == 0

  choose(tab, "4. Set up")
  expect advised(tab)
    == "These settings leave 15 letters to fix, instead of 23. | Off | Off | Type once"
  choose(tab, "Mac")
  expect advised(tab)
    == "These settings leave 8 letters to fix, instead of 23. | 70 ms | Off | Type once"
}

// The rest are about one advice for several recordings.

const none_suits = "No setting suits all your recordings, so leave them off. | Off | Off"

test "one kept recording is advised as before, and a second day's typing changes the advice" {
  set_time_limit(120s)
  tab = open_with(kept: [:bounces])
  expect tab.is_visible("Just start typing.") and tab.has_text(css(".passage"), "yellow ferries")
  choose(tab, "3. Compare")
  expect advised(tab) == "These settings leave nothing to fix, instead of 10. | Off | 100 ms"
  expect tab.has_text(css(".invitation"), "Come back to type on another day")

  choose(tab, "1. Type")
  type_sentence(tab, :light_slips)
  choose(tab, "3. Compare")
  expect advised(tab) == "These settings leave nothing to fix, instead of 14. | 50 ms | 100 ms"
  expect read_all(tab, ".advice tbody tr") == ["Recording 1 10 0", "Recording 2 4 0"]
  expect read_all(tab, ".advice .swallowed") == ["Every letter you meant gets through."]
  expect tab.count(css(".invitation")) == 0

  for target in ["4. Set up", "Mac"] { choose(tab, target) }
  expect advised(tab) == "These settings leave nothing to fix, instead of 14. | 70 ms | Off"
  choose(tab, "Windows")
  expect advised(tab) == "These settings leave 4 letters to fix, instead of 14. | Off | 500 ms"
  expect read_all(tab, ".advice tbody tr") == ["Recording 1 10 0", "Recording 2 4 4"]
}

test "a good day rules out the delay that cures a bad one" {
  set_time_limit(120s)
  tab = open_with(kept: [:bounces], current: :quick_double)
  for target in ["4. Set up", "Mac", "Linux", "Windows", "3. Compare"] {
    choose(tab, target)
    expect advised(tab) == none_suits
  }

  expect tab.count(css(".cell:is(.shade-good, .shade-better), .objection")) == 0
  choose(tab, "Hold off, delay 100 ms: 1 to fix")
  expect read_all(tab, ".cell.shade-worse[aria-current=true]") == ["1"]
  expect read_all(tab, ".halves .fixes tbody tr")
    == ["Recording 1 10 0", "Recording 2 Rules this pair out: worse than no filter 0 1"]

  for target in ["1. Type", "Start over", "Erase it", "3. Compare"] { choose(tab, target) }
  expect advised(tab) == "These settings leave nothing to fix, instead of 10. | Off | 100 ms"
}

// The first recording is the ten bounces, and the second is a whole sentence with three.
fn open_with_a_short_bad_day(light: Str) -> BrowserTab {
  tab = open_tab("/")
  type_ten_bounces(tab, light)

  // In one recording with the last t, this one would be lost to a delay of 500 ms.
  tab.click("Keep this and type another")
  strike(tab, "t", after: 450ms)
  strike(tab, "t", after: 60ms, hold: 60ms)
  type_slowly(tab, "h+r+" + Passage.harbor.text[3..])
  choose(tab, "4. Set up")
  tab
}

test "each recording is replayed by itself, and its swallowed letters are listed under it" {
  set_time_limit(120s)
  tab = open_with_a_short_bad_day("aw")
  expect advised(tab) == "These settings leave nothing to fix, instead of 13. | Off | 500 ms"
  expect read_all(tab, ".advice .swallowed") == ["Every letter you meant gets through."]
  choose(tab, "Mac")
  expect advised(tab) == "These settings leave 2 letters to fix, instead of 13. | 70 ms | Off"
  expect read_all(tab, ".advice :is(h4, mark)") == ["Recording 1", "a", "w"]
  expect not tab.has_text(css(".advice"), "rough guess")
  expect not tab.has_text(css(".advice"), "gets through")
}

test "a long good day doesn't make up for losing over a fifth of a short one" {
  set_time_limit(120s)
  tab = open_with_a_short_bad_day("awk")
  choose(tab, "Mac")
  expect advised(tab) == none_suits
  for target in ["3. Compare", "Hold 70 ms, delay off: 3 to fix"] { choose(tab, target) }
  expect read_all(tab, ".cell.shade-worse[aria-current=true]") == ["3"]
  expect read_all(tab, ".halves .fixes tbody tr")
    == ["Recording 1 Rules this pair out: over a fifth to retype 10 3", "Recording 2 3 0"]
}

test "every recording's swallowed letters are drawn, on a phone, a desktop and paper" {
  set_time_limit(120s)
  tab = open_tab("/")
  for (light, rest) in [("a", "l+l w+e+ek"), ("", "t+hree"), ("a", "d+d a+ l+ittle")] {
    type_slowly(tab, light, hold: 60ms)
    type_slowly(tab, rest)
    keep(tab)
  }

  for target in ["4. Set up", "Mac"] { choose(tab, target) }
  expect tab.has_text(css(".advice"), "Less than half of each sentence was copied")
  for (width, is_printing) in [(390, false), (1280, false), (800, true)] {
    tab.resize(width, 800)
    tab.set_printing(is_printing)
    expect read_all(tab, ".advice :is(h4, .in-word)")
      == ["Recording 1", "all", "Recording 3", "add"]
    box = tab.bounding_box(css(".advice"))
    expect tab.bounding_boxes(css(".advice li"))
      .all(item => item.height > 20.0 and item.y + item.height <= box.y + box.height)
    expect not tab.overflows_horizontally(css("html, .advice, .fixes > div"))
  }
}

test "if no filter lowers the total, the page doesn't blame the mix of recordings" {
  tab = open_tab("/")
  keep_each(tab, ["all xweek", "three xyellow"])
  choose(tab, "3. Compare")
  expect advised(tab) == "None of the settings we tried would help, so leave them off. | Off | Off"
}
