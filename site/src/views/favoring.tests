import test_tabs { BrowserTab, css, open_tab, role, wait }
import ../hands {
  advised, choose, hold_down, keep, keep_each, listed, open_with, read_all, strike, type_sentence,
  type_slowly,
}
import ../rules/passages { Passage }

with test_tabs

const switch = "Favor my newest recording"
const hold_and_delay = "These settings leave 1 letter to fix, instead of 16. | 50 ms | 100 ms"
const delay_alone = "These settings leave 4 letters to fix, instead of 16. | Off | 100 ms"

// What the switch says, which is nothing if it isn't shown.
fn state(tab: BrowserTab) -> Text {
  words = read_all(tab, "[role=switch] .state").join(" ")
  expect tab.count(css("[role=switch][aria-checked=true]")) == if words == "On" { 1 } else { 0 }
  words
}

fn favored(tab: BrowserTab) -> Text { read_all(tab, ".advice h3 + .favored").join(" ") }

fn line(number: Int, fixes: Str) -> Text {
  "This favors your newest, recording {number}. On that one, it leaves {fixes}."
}

fn starred(tab: BrowserTab) -> Text? { tab.attribute(css(".cell.best"), "aria-label") }

// A hold removes the first's slips, and loses a letter of the newest, which has a bounce.
fn open_with_two_short_days() -> BrowserTab {
  tab = open_tab("/")
  for word in ["all ", "week "] {
    type_slowly(tab, word)
    type_slowly(tab, "x", hold: 40ms)
  }

  type_slowly(tab, "the")
  keep(tab)
  type_slowly(tab, "t+hree ")
  type_slowly(tab, "y", hold: 40ms)
  tab
}

test "the switch comes with the second recording, and starts off" {
  set_time_limit(120s)
  tab = open_with(kept: [:bounces])
  for step in ["3. Compare", "4. Set up"] {
    choose(tab, step)
    expect state(tab) == ""
  }

  choose(tab, "1. Type")
  type_sentence(tab, :light_slips)
  choose(tab, "3. Compare")
  expect state(tab) == "Off" and favored(tab) == ""
  choose(tab, switch)
  expect state(tab) == "On" and favored(tab) == line(2, "nothing to fix, instead of 4")
  expect advised(tab) == "These settings leave nothing to fix, instead of 14. | 50 ms | 100 ms"
}

test "the advice and the grid follow the switch on either step, whichever is being replayed" {
  set_time_limit(120s)
  tab = open_with(kept: [:bounces, :light_slips], current: :light_b)
  choose(tab, "3. Compare")
  expect advised(tab) == hold_and_delay and read_all(tab, ".advice mark") == ["b"]
  expect starred(tab) == "Hold 50 ms, delay 100 ms: 1 to fix"

  choose(tab, switch)
  expect advised(tab) == delay_alone and favored(tab) == line(3, "nothing to fix, instead of 2")
  expect read_all(tab, ".advice .swallowed") == ["Every letter you meant gets through."]
  expect read_all(tab, ".advice tbody tr")
    == ["Recording 1 10 0", "Recording 2 4 4", "Recording 3 2 0"]
  expect starred(tab) == "Hold off, delay 100 ms: 4 to fix"
  expect read_all(tab, ".cell.best[aria-current=true]") == ["4"]
  for target in ["Every filter off", "Recommended"] { choose(tab, target) }
  expect read_all(tab, ".cell.best[aria-current=true]") == ["4"]

  choose(tab, "Recording 2")
  expect advised(tab) == delay_alone and favored(tab) == line(3, "nothing to fix, instead of 2")
  for target in ["4. Set up", "Linux"] { choose(tab, target) }
  expect state(tab) == "On" and advised(tab) == delay_alone
  for target in [switch, "3. Compare"] { choose(tab, target) }
  expect state(tab) == "Off" and advised(tab) == hold_and_delay
}

test "the favored advice follows a correction to the newest recording" {
  set_time_limit(120s)
  tab = open_with(kept: [:bounces, :light_slips], current: :light_b)
  for target in ["3. Compare", switch, "2. Check", "Press 16, “b”, Meant", "Other slip"] {
    choose(tab, target)
  }

  choose(tab, "3. Compare")
  expect advised(tab) == "These settings leave nothing to fix, instead of 17. | 50 ms | 100 ms"
}

test "each computer's advice and directions follow the switch" {
  set_time_limit(120s)
  tab = open_with(kept: [:bounces])
  for (text, hold) in [
    ("three ", 120ms), ("x", 40ms), ("y", 60ms), ("ellow ", 120ms), ("x", 40ms),
    ("ferries ", 120ms), ("x", 40ms), ("pass ", 120ms), ("x", 40ms),
  ] {
    type_slowly(tab, text, hold: hold)
  }

  type_slowly(tab, Passage.harbor.text[26..])
  on_windows = "These settings leave 4 letters to fix, instead of 14. | Off | 500 ms"
  choose(tab, "4. Set up")
  expect advised(tab) == on_windows
  choose(tab, "Mac")
  expect advised(tab) == "These settings leave 1 letter to fix, instead of 14. | 70 ms | Off"
  expect read_all(tab, ".advice mark") == ["y"]
  expect read_all(tab, ".directions b") == ["on, about 70 ms", "on"]

  choose(tab, switch)
  expect advised(tab) == "These settings leave 10 letters to fix, instead of 14. | 50 ms | Off"
  expect read_all(tab, ".directions b") == ["on, about 50 ms", "on"]
  expect favored(tab) == line(2, "nothing to fix, instead of 4")
  choose(tab, "Windows")
  expect advised(tab) == on_windows and favored(tab) == line(2, "4 letters to fix, instead of 4")
}

test "the practice box follows the switch" {
  tab = open_with_two_short_days()
  for target in ["4. Set up", "Linux", "Practice typing"] { choose(tab, target) }
  type_slowly(tab, "o+")
  type_slowly(tab, "k", hold: 40ms)
  expect read_all(tab, ".typed-text, .ignored") == ["o", "Ignored: o k"]
  for target in [switch, "Practice typing"] { choose(tab, target) }
  type_slowly(tab, "s", hold: 40ms)
  expect read_all(tab, ".typed-text, .ignored") == ["oks", "Ignored: o"]
}

test "the trial favors the last recording but one" {
  set_time_limit(120s)
  tab = open_with(kept: [:bounces, :light_slips], current: :light_b)
  keep(tab)
  type_slowly(tab, "a+ll w+ee")
  type_slowly(tab, "k+", hold: 40ms)
  type_slowly(tab, " t+h+e b+ees+ h+a+v+e been" + Passage.garden.text[27..])
  picked = "Going by recordings 1 to 3 alone, we would have picked"
  choose(tab, "3. Compare")
  expect read_all(tab, ".trial :is(.finding, mark)") == [
    "{picked} hold 50 ms, delay 100 ms. On recording 4, that leaves 1 letter to fix, instead of 10.",
    "k",
  ]

  finding =
    "{picked} hold off, delay 100 ms. On recording 4, that leaves nothing to fix, instead of 10."
  choose(tab, switch)
  expect read_all(tab, ".trial :is(.finding, mark)") == [finding]
  for target in ["4. Set up", "Linux"] { choose(tab, target) }
  expect read_all(tab, ".trial :is(.finding, mark)") == [finding]

  for target in ["1. Type", "Start over", "Don’t erase"] { choose(tab, target) }
  expect listed(tab).size == 4
}

test "one press turns the switch once, however shaky or long it is, and the focus stays on it" {
  tab = open_with_two_short_days()
  choose(tab, each("3. Compare", "4. Set up"))
  choose(tab, switch)
  wait(100ms)
  tab.click(switch)
  expect state(tab) == "On"
  for (key, after) in [("enter", "Off"), ("space", "On")] {
    hold_down(tab, key, 25)
    expect state(tab) == after and tab.is_focused(switch)
  }

  strike(tab, "space", after: 500ms)
  strike(tab, "space", after: 60ms, hold: 60ms)
  expect state(tab) == "Off"
}

test "the newest is named even when no filter is advised" {
  tab = open_tab("/")
  keep_each(tab, ["a+l+l", "thre+"])
  for target in ["3. Compare", switch] { choose(tab, target) }
  expect advised(tab) == "No setting suits all your recordings, so leave them off. | Off | Off"
  expect favored(tab) == line(2, "nothing to fix, instead of none")
}

test "the switch is large and stays put just above the advice, and only the line is printed" {
  set_time_limit(120s)
  tab = open_with_two_short_days()
  for step in ["3. Compare", "4. Set up"] {
    choose(tab, step)
    for width in [390, 1280] {
      tab.resize(width, 1200)
      before = tab.bounding_box(switch)
      gap = tab.bounding_box(css(".advice")).y - (before.y + before.height)
      expect before.width >= 300.0 and before.height >= 60.0 and 0.0 < gap < 40.0
      choose(tab, switch)
      expect tab.bounding_box(switch) == before and not tab.overflows_horizontally(css("html"))
      choose(tab, switch)
    }
  }

  for target in ["Linux", switch] { choose(tab, target) }
  expect tab.is_visible(switch)
  tab.set_printing(true)
  expect favored(tab) == line(2, "nothing to fix, instead of 1") and not tab.is_visible(switch)
}

test "the switch outlasts its tab, leaves the example alone, and is forgotten with everything" {
  set_time_limit(120s)
  first = open_with(kept: [:bounces, :light_slips], current: :light_b)
  keep(first)
  for target in ["3. Compare", switch] { choose(first, target) }
  first.close()

  tab = open_tab("/")
  choose(tab, "3. Compare")
  expect state(tab) == "On" and advised(tab) == delay_alone
  for target in ["1. Type", "See an example", "3. Compare"] { choose(tab, target) }
  expect state(tab) == "" and favored(tab) == ""
  expect read_all(tab, ".advice h3") == ["These settings leave 1 letter to fix, instead of 24."]

  for target in ["Type it yourself", "3. Compare", "Remove recording 3", "Remove it"] {
    choose(tab, target)
  }

  expect advised(tab) == "These settings leave nothing to fix, instead of 14. | 50 ms | 100 ms"
  expect favored(tab) == line(2, "nothing to fix, instead of 4")

  for target in ["Forget everything", "Forget them"] { choose(tab, target) }
  type_sentence(tab, :bounces)
  keep(tab)
  type_sentence(tab, :light_slips)
  choose(tab, "3. Compare")
  expect state(tab) == "Off"
  tab.reload()
  expect state(tab) == "Off"
}

test "with one recording left, the switch and its line go, and they come back with another" {
  tab = open_with_two_short_days()
  for target in ["3. Compare", switch, "Remove recording 1", "Remove it"] { choose(tab, target) }
  expect state(tab) == "" and favored(tab) == ""
  keep(tab)
  type_slowly(tab, "a+dd a")
  choose(tab, "3. Compare")
  expect state(tab) == "On" and favored(tab) == line(2, "nothing to fix, instead of 1")
}

test "two tabs share the switch, and each favors the last in its own list" {
  one = open_with_two_short_days()
  other = open_tab("/")
  keep_each(other, ["t+h+ree"])
  for tab in [one, other] { choose(tab, "3. Compare") }
  choose(other, switch)
  expect favored(one) == line(3, "nothing to fix, instead of 1")
  expect favored(other) == line(2, "nothing to fix, instead of 2")
  choose(one, switch)
  expect state(one) == "Off" and state(other) == "Off"
}

test "the switch works even if the browser won't store it" {
  tab = open_with_two_short_days()
  choose(tab, "3. Compare")
  tab.set_storage_full(true)
  choose(tab, switch)
  expect state(tab) == "On" and favored(tab) == line(2, "nothing to fix, instead of 1")
}

// The kept recordings, and then the current typing, each with its corrections.
fn saved_work(tab: BrowserTab) -> List<Text?> {
  kept = tab.stored_keys(:unsent).filter(key => key.starts_with("kept/"))
  kept.map(key => tab.stored(:unsent, key)) + [tab.stored(:tab, "session")]
}

test "the switch changes no recording and no label" {
  tab = open_with_two_short_days()

  // Check opens on the first stray, so it's opened again after the corrections.
  for target in ["2. Check", "Other slip", "Recording 1", "Meant", "3. Compare", "2. Check"] {
    choose(tab, target)
  }

  labels = tab.screen()
  for (step, after) in [("3. Compare", "On"), ("4. Set up", "Off")] {
    choose(tab, step)
    before = saved_work(tab)
    expect before.count(text => text is not none) == 2
    choose(tab, switch)
    expect state(tab) == after and saved_work(tab) == before
    choose(tab, "2. Check")
    expect tab.screen() == labels
  }
}
