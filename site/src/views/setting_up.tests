import test_tabs { BrowserTab, css, open_blank_tab, open_tab, wait }
import ../hands {
  advised, choose, hold_down, keep, open_with, read_all, strike, type_shakily, type_slowly,
  type_steadily,
}
import ../rules/passages { Passage }

with test_tabs

fn open_setting_up() -> BrowserTab {
  tab = open_tab("/")
  type_shakily(tab)
  choose(tab, "3. Compare")
  choose(tab, "Set up my computer")
  tab
}

test "each computer gets the best of its own settings, and directions that match" {
  tab = open_setting_up()
  expect read_all(tab, ".advice h3") == ["These settings leave 2 letters to fix, instead of 4."]
  expect read_all(tab, ".advice .figure") == ["Off", "Off", "Type once"]
  expect read_all(tab, ".directions b") == ["off", "off", "on, ignoring all repeats"]
  choose(tab, "Mac")
  expect read_all(tab, ".advice .figure") == ["100 ms", "Off", "Type once"]
  expect read_all(tab, ".directions b") == ["on, about 100 ms", "off"]
}

test "the directions don't mix up the hold and the delay" {
  tab = open_tab("/")
  strike(tab, "a")
  strike(tab, "a", after: 80ms)
  choose(tab, "4. Set up")
  expect read_all(tab, ".directions b") == ["off", "on, 0.5 seconds", "off"]
  choose(tab, "Linux")
  expect read_all(tab, ".directions b") == ["off", "on, about 100 ms", "on"]
  choose(tab, "Mac")
  expect tab.has_text(css(".advice h3"), "leave them off")
  expect read_all(tab, ".directions b") == ["off", "on"]
}

test "each computer is advised a hold that it has, and its directions turn that on" {
  tab = open_tab("/")
  strike(tab, "a", hold: 400ms)
  strike(tab, "s", after: 10ms, hold: 180ms)
  choose(tab, "4. Set up")
  expect read_all(tab, ".advice .figure") == ["300 ms", "Off"]
  expect read_all(tab, ".directions li") == [
    "Open Settings, then Accessibility, then Keyboard.",
    "Open Filter keys, and turn it on.",
    "Ignore quick keystrokes (slow keys): on, 0.3 seconds",
    "Ignore unintended keystrokes (bounce keys): off",
    "Ignore repeated keystrokes (repeat keys): off",
    "That turns key repeat on.",
  ]
  choose(tab, "Mac")
  expect read_all(tab, ".advice .figure") == ["200 ms", "Off"]
  expect read_all(tab, ".directions li")[1..] == [
    "Slow Keys: on, about 200 ms",
    "Its Acceptance Delay slider has no numbers, so click very near the short end.",
    "In the main Keyboard settings, key repeat rate: on",
  ]
  choose(tab, "Linux")
  expect read_all(tab, ".directions li")[1..]
    == ["Slow Keys: on, about 200 ms", "Bounce Keys: off", "Repeat Keys: on"]
}

test "the practice box filters as the person types, and leaves the recording alone" {
  tab = open_setting_up()
  choose(tab, "Linux")
  choose(tab, "Practice typing")
  type_shakily(tab)
  expect read_all(tab, ".typed-text") == ["all week the"]
  expect read_all(tab, ".ignored") == ["Ignored: a q e e"]
  expect tab.has_text(css(".advice h3"), "instead of 4.")
  choose(tab, "Clear")
  type_steadily(tab, "ok")
  expect read_all(tab, ".typed-text") == ["ok"]
}

test "choosing another computer empties the practice box, and going back doesn't refill it" {
  set_time_limit(120s)
  tab = open_with(current: :bounces)
  for target in ["4. Set up", "Linux", "Practice typing"] { choose(tab, target) }
  type_slowly(tab, "o+k")
  expect read_all(tab, ".typed-text, .ignored") == ["ok", "Ignored: o"]
  for computer in ["Mac", "Linux"] {
    choose(tab, computer)
    expect read_all(tab, ".typed-text").join("") == ""
    expect read_all(tab, ".ignored") == ["Ignored: nothing yet"]
  }
}

test "after a shaky double click on Clear, the practice box still takes the typing" {
  tab = open_setting_up()
  choose(tab, "Clear")
  wait(100ms)
  tab.click("Clear")
  type_steadily(tab, "ok")
  expect read_all(tab, ".typed-text") == ["ok"]
}

test "the practice box takes a letter from AltGr, and not a shortcut" {
  tab = open_setting_up()
  choose(tab, "Practice typing")
  for key in ["é", "ctrl+alt+@", "ctrl+a"] { tab.press(key) }
  expect read_all(tab, ".typed-text") == ["é@"]
}

test "in the practice box, a letter appears once its key has been down long enough" {
  tab = open_setting_up()
  choose(tab, "Mac")
  choose(tab, "Practice typing")
  strike(tab, "o")
  tab.key_down("k")
  wait(60ms)
  expect read_all(tab, ".typed-text, .ignored") == ["o", "Ignored: nothing yet"]
  wait(80ms)
  expect read_all(tab, ".typed-text") == ["ok"]
}

test "the chosen computer outlasts a reload" {
  tab = open_tab("/")
  for target in ["See an example", "4. Set up", "Mac"] { choose(tab, target) }
  tab.reload()
  expect read_all(tab, "[aria-selected=true]") == ["4. Set up", "Mac"]
  expect read_all(tab, ".advice h3") == ["These settings leave 9 letters to fix, instead of 24."]
}

test "work that was saved without a computer still opens, on Windows" {
  tab = open_blank_tab()
  saved = `{"step":"setting_up","passage":"harbor","presses":[`
    + `{"code":"KeyT","letter":"t","down_ms":750,"hold_ms":120,"repeats":[]},`
    + `{"code":"KeyT","letter":"t","down_ms":950,"hold_ms":120,"repeats":[]}],`
    + `"corrections":[[1,"slip"]],"is_example":false}`
  tab.store(:tab, "session", saved)
  tab.visit("/")
  expect read_all(tab, "[aria-selected=true]") == ["4. Set up", "Windows"]
  expect read_all(tab, ".advice h3") == ["These settings leave nothing to fix, instead of 1."]
}

fn computer_in_a_new_tab() -> Text {
  tab = open_tab("/")
  for target in ["See an example", "4. Set up"] { choose(tab, target) }
  read_all(tab, "[aria-selected=true]")[1]
}

test "the chosen computer outlasts its tab" {
  tab = open_setting_up()
  choose(tab, "Mac")
  tab.close()
  expect computer_in_a_new_tab() == "Mac"
}

test "a computer that was saved with a tab's work is taken over, unless one was chosen since" {
  (later, expected) = each((none, "Mac"), (some("Linux"), "Linux"))
  if later is some(choice) { choose(open_setting_up(), choice) }
  tab = open_blank_tab()
  tab.store(:tab, "session", `{"step":"setting_up","is_example":true,"computer":"mac"}`)
  tab.visit("/")
  expect read_all(tab, "[aria-selected=true]") == ["4. Set up", expected]
  tab.close()
  expect computer_in_a_new_tab() == expected
}

test "a computer can be chosen even if the browser won't store it" {
  tab = open_setting_up()
  tab.set_storage_full(true)
  choose(tab, "Mac")
  expect read_all(tab, ".advice .figure") == ["100 ms", "Off", "Type once"]
}

test "when the advice stops needing key repeat off, the directions turn it back on" {
  set_time_limit(120s)
  tab = open_tab("/")
  hold_down(tab, "a", 6, after: 600ms, interval: 30ms, linger: 30ms)
  type_slowly(tab, "ll ")
  hold_down(tab, "w", 6, after: 600ms, interval: 30ms, linger: 30ms)
  type_slowly(tab, Passage.garden.text[5..])
  keep(tab)
  type_slowly(tab, "t+h+r")
  hold_down(tab, "e", 1, after: 600ms, linger: 20ms)
  type_slowly(tab, Passage.harbor.text[5..])
  for target in ["4. Set up", "Linux"] { choose(tab, target) }
  expect advised(tab)
    == "These settings leave 1 letter to fix, instead of 14. | Off | 100 ms | Type once"
  expect read_all(tab, ".advice mark") == ["e"]
  expect read_all(tab, ".directions li")[3] == "Repeat Keys: off"

  choose(tab, "Favor my newest recording")
  expect read_all(tab, ".advice .figure") == ["Off", "100 ms"]
  expect read_all(tab, ".directions li")[3] == "Repeat Keys: on"
}

test "a Mac that's advised only a hold is told to have key repeat on" {
  set_time_limit(120s)
  tab = open_with(current: :bounces)
  for target in ["4. Set up", "Mac"] { choose(tab, target) }
  expect read_all(tab, ".advice .figure") == ["70 ms", "Off"]
  expect read_all(tab, ".directions li").last()
    == "In the main Keyboard settings, key repeat rate: on"
  expect tab.is_visible("Then turn it on") and tab.is_visible("Practice typing")
}

test "with no filter advised, each computer is told to turn its filters off, with no practice" {
  set_time_limit(120s)
  tab = open_tab("/")
  type_slowly(tab, Passage.garden.text)
  choose(tab, "4. Set up")
  expect read_all(tab, ".directions li").has("Open Filter keys, and turn it off.")
  expect read_all(tab, ".directions li").has("That turns key repeat on.")
  expected: List<(Text, List<Text>)> = [
    ("Mac", ["off", "on"]),
    ("Linux", ["off", "off", "on"]),
    ("Windows", ["off", "off", "off"]),
  ]
  for (computer, values) in expected {
    choose(tab, computer)
    expect advised(tab) == "There were no stray letters, so you need no filter. | Off | Off"
    expect tab.is_visible("Turn the filters off") and read_all(tab, ".directions b") == values
    expect not tab.is_visible("Practice typing")
  }
}

test "the directions for turning the filters off are printed, without their button" {
  set_time_limit(120s)
  tab = open_tab("/")
  type_slowly(tab, Passage.garden.text)
  for target in ["4. Set up", "Linux"] { choose(tab, target) }
  expect tab.is_visible("Print this")
  tab.set_printing(true)
  expect tab.is_visible("Turn the filters off") and not tab.is_visible("Print this")
  expect read_all(tab, ".directions li")[1..]
    == ["Slow Keys: off", "Bounce Keys: off", "Repeat Keys: on"]
}
