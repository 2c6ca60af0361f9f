// Once a recording is kept, a few stray presses on Type aren't another.
import test_tabs { BrowserTab, css, open_tab, role, wait }
import ../hands {
  advised, choose, hold_down, keep, keep_each, listed, open_with, read_all, strike, type_slowly,
}
import ../rules/model { Repeats, Ticks }

with test_tabs

fn says_too_short(tab: BrowserTab) -> Bool { tab.has_text(role(:status), "too short to count") }

fn offered(tab: BrowserTab) -> List<Text> { read_all(tab, ".step > .actions > button") }

test "the bounce of the Space that kept a recording doesn't become the newest" {
  set_time_limit(120s)
  tab = open_with(kept: [:bounces, :light_slips], current: :light_b)
  for target in ["3. Compare", "Favor my newest recording", "1. Type"] { choose(tab, target) }
  tab.focus("Keep this and type another")
  strike(tab, "space", after: 600ms)
  strike(tab, "space", after: 60ms, hold: 60ms)
  expect listed(tab).size == 3
  choose(tab, "3. Compare")
  expect advised(tab) == "These settings leave 4 letters to fix, instead of 16. | Off | 100 ms"
  expect tab.has_text(css(".favored"), "your newest, recording 3.")
}

test "four presses stay in their box without counting, and from the fifth they all count" {
  set_time_limit(120s)
  tab = open_with(kept: [:bounces, :light_slips])
  type_slowly(tab, "add ", hold: 40ms)
  tab.reload()
  expect read_all(tab, ".typed-text") == ["add"] and listed(tab).size == 2
  expect says_too_short(tab) and offered(tab) == ["Start over"]
  choose(tab, "3. Compare")
  expect advised(tab) == "These settings leave nothing to fix, instead of 14. | 50 ms | 100 ms"
  expect tab.has_text(css(".trial"), "On recording 2,")

  choose(tab, "1. Type")
  type_slowly(tab, "a", hold: 40ms)
  expect listed(tab)[2..] == ["add a"] and not says_too_short(tab)
  expect offered(tab) == ["I’m done typing", "Keep this and type another", "Start over"]
  choose(tab, "3. Compare")
  expect advised(tab) == "These settings leave 4 letters to fix, instead of 14. | Off | 100 ms"
}

test "with nothing kept, a single press can be checked and kept, and still counts afterward" {
  tab = open_tab("/")
  type_slowly(tab, "a")
  expect not says_too_short(tab)
  for target in ["I’m done typing", "3. Compare"] { choose(tab, target) }
  keep(tab)
  expect listed(tab) == ["a"] and not says_too_short(tab)
  choose(tab, "2. Check")
  expect read_all(tab, ".inspector h3") == ["Press 1 of 1: “a”"]
}

test "short typing goes by Start over, and is still told that Backspace is off" {
  tab = open_tab("/")
  keep_each(tab, ["all"])
  type_slowly(tab, "x")
  tab.press("backspace")
  expect says_too_short(tab) and tab.has_text(role(:status), "Backspace is off here")
  for target in ["Start over", "Erase it"] { choose(tab, target) }
  expect tab.is_visible("Just start typing.") and not says_too_short(tab)
  expect offered(tab) == ["See an example", "Another sentence"]
}

test "beside short typing, Set up goes by the one kept recording, and forgetting takes both" {
  set_time_limit(120s)
  tab = open_with(kept: [:bounces])
  type_slowly(tab, "thr")
  expect says_too_short(tab)
  choose(tab, "4. Set up")
  expect advised(tab) == "These settings leave nothing to fix, instead of 10. | Off | 500 ms"
  expect tab.count(css(".trial, [role=switch]")) == 0
  expect not tab.is_visible("Keep this and type another")
  expect read_all(tab, ".invitation") == [
    "This rests on one recording, and a tremor changes from day to day. "
      + "Come back to type on another day, for advice that suits both.",
  ]

  for target in ["Forget everything", "Forget them"] { choose(tab, target) }
  expect tab.has_text(css(".passage"), "all week the bees")
  expect tab.is_visible("Just start typing.") and not says_too_short(tab)
}

test "short typing keeps its sentence, and counts just while no tab has anything kept" {
  (one, other) = (open_tab("/"), open_tab("/"))
  type_slowly(one, "al")
  choose(one, "2. Check")
  keep_each(other, ["all"])
  expect listed(one) == ["all"] and read_all(one, ".inspector h3") == ["Press 1 of 3: “a”"]

  type_slowly(other, "t")
  for target in ["Remove recording 1", "Remove it"] { choose(one, target) }
  expect listed(one) == ["al"] and read_all(one, ".inspector h3") == ["Press 1 of 2: “a”"]
  expect listed(other) == ["t"] and other.has_text(css(".passage"), "yellow ferries")
}

test "a stuck key is one press, even when it has filled the box" {
  set_time_limit(120s)
  tab = open_tab("/")
  keep_each(tab, ["all"])
  hold_down(tab, "t", 1510)
  expect listed(tab) == ["all"]
  expect tab.texts(role(:status)) == [
    "This is too short to count. It takes 5 presses, and a held key is one. "
      + "The box is full, so start over.",
  ]
}

type Key = t | h | space
type Ending = let_go | stays_down | reloads
data Stray { finger: Key, hold: Ticks, repeats: Repeats, ending: Ending }
type Few = u8 where 1 <= it <= 4

// A key that stays down goes on repeating, even after others have come between.
fn touch(tab: BrowserTab, strays: [Stray]) {
  var down = Set<Text>()
  for stray in strays {
    name = stray.finger.name
    if down.has(name) { tab.key_up(name) }
    wait(60ms)
    tab.key_down(name)
    _ = down.add(name)
    wait(40ms * Int(stray.hold))
    for _ in 0..stray.repeats {
      for held in down { tab.key_repeat(held) }
    }

    if stray.ending == :stays_down { continue }
    for held in down { tab.key_up(held) }
    down = Set()
    if stray.ending == :reloads { tab.reload() }
  }

  for held in down { tab.key_up(held) }
}

table Later | title: Str {
  check     | "2. Check"
  compare   | "3. Compare"
  set_up    | "4. Set up"
}

test "however up to four presses are made, no later step changes until the fifth" (
  strays: [Stray; 4],
  count: Few,
  step: Later,
) {
  set_time_limit(5m)
  tab = open_tab("/")
  keep_each(tab, ["a+l"])
  choose(tab, step.title)
  before = tab.screen()
  for target in ["1. Type", "Your typing"] { choose(tab, target) }
  touch(tab, strays[..count])
  choose(tab, step.title)
  expect tab.screen() == before

  choose(tab, "1. Type")
  type_slowly(tab, "x".repeat(5 - count))
  expect listed(tab).size == 2 and not says_too_short(tab)
}

test "two keys that are held and repeat by turns are two presses, after a reload too" {
  tab = open_tab("/")
  keep_each(tab, ["all"])
  touch(tab, [
    Stray { finger: :t, hold: 1, repeats: 0, ending: :stays_down },
    Stray { finger: :h, hold: 1, repeats: 3, ending: :reloads },
  ])
  expect read_all(tab, ".typed-text") == ["thththth"] and says_too_short(tab)
}
