import test_tabs { BrowserTab, css, open_tab, wait }
import ../hands { choose, read_all, strike, type_shakily }

with test_tabs

fn open_comparing() -> BrowserTab {
  tab = open_tab("/")
  type_shakily(tab)
  choose(tab, "3. Compare")
  tab
}

test "with every filter off, the replay is what the typing box showed" {
  tab = open_comparing()
  expect read_all(tab, ".screen") == ["all week the"]
  choose(tab, "Every filter off")
  expect read_all(tab, ".screen") == ["aall wqeek theee"]
  expect read_all(tab, ".score") == ["4 to fix: 4 to delete, 0 to retype"]
  expect read_all(tab, ".sent .fate-left_in") == ["a", "q", "e", "e"]
  choose(tab, "1. Type")
  expect read_all(tab, ".typed-text") == ["aall wqeek theee"]
}

test "the grid has the fixes for each pair" {
  tab = open_comparing()

  // A hold of 150 ms leaves only the last e, and a delay of 300 ms swallows both doubles.
  expect read_all(tab, ".grid tbody tr") == [
    "Off 2 1 1 1 1 3 3",
    "30 ms 2 1 1 1 1 3 3",
    "50 ms 1 0 0 0 0 2 2",
    "70 ms 1 0 0 0 0 2 2",
    "100 ms 0 0 0 0 0 2 2",
    "150 ms 11 11 11 11 11 11 11",
    "200 ms 11 11 11 11 11 11 11",
    "300 ms 11 11 11 11 11 11 11",
  ]
  expect read_all(tab, ".cell.shade-worse").size == 21
  expect read_all(tab, "tr:has(.best)") == ["50 ms 1 0 0 0 0 2 2"]
  choose(tab, "Let held keys repeat")
  expect read_all(tab, ".grid tbody tr")[0] == "Off 4 3 3 3 3 5 5"
  expect read_all(tab, ".screen") == ["all week thee"]
}

test "a pair that blocks everything isn't shaded as better, though its number is lower" {
  tab = open_tab("/")
  strike(tab, "a")
  for key in ["q", "z"] { strike(tab, key, after: 10ms, hold: 30ms) }
  choose(tab, "3. Compare")
  expect read_all(tab, ".cell.shade-same") == List.filled(14, "2")
  expect read_all(tab, ".cell.shade-good") == List.filled(21, "0")
  expect read_all(tab, ".cell.shade-worse") == List.filled(21, "1")
}

test "the legend explains the dark green, which ends at a quarter of the fixes" {
  tab = open_comparing()
  expect read_all(tab, ".legend .shade-good") == ["Much better: at most a quarter as many to fix"]
  expect read_all(tab, ".grid tbody tr:first-child .shade-good") == ["1", "1", "1", "1"]
  expect read_all(tab, ".grid tbody tr:first-child .shade-better") == ["2", "3", "3"]
}

test "another pair shows what it swallows, and leaves the advice as it was" {
  tab = open_comparing()
  choose(tab, "Hold 30 ms, delay 300 ms, held keys type once: 3 to fix")
  expect read_all(tab, ".screen") == ["al wqek the"]
  expect read_all(tab, ".score") == ["3 to fix: 1 to delete, 2 to retype"]
  expect read_all(tab, ".fates li")
    == ["10 meant and kept", "3 stray and removed", "1 stray but left in", "2 meant but swallowed"]
  expect read_all(tab, ".replay .in-word") == ["all", "week"]
  expect read_all(tab, ".advice .figure") == ["50 ms", "50 ms", "Type once"]
  expect tab.name_of(css(".best")) == "Hold 50 ms, delay 50 ms, held keys type once: 0 to fix"
  choose(tab, "Recommended")
  expect read_all(tab, ".screen") == ["all week the"]
}

test "playing goes a letter at a time, and can be redirected or stopped" {
  tab = open_comparing()
  choose(tab, "Play")
  wait(300ms)
  expect read_all(tab, ".screen") == ["all"]
  choose(tab, "Every filter off")
  expect read_all(tab, ".screen") == ["aall wqeek"]
  wait(1s)
  choose(tab, "Play")
  choose(tab, "Stop")
  expect read_all(tab, ".screen") == ["aall wqeek theee"]
}

test "the plots put each press at its time, and their lines follow the chosen pair" {
  tab = open_comparing()
  expect tab.count(css(".holds .intended circle")) == 12
  expect tab.count(css(".holds .stray circle")) == 2
  expect tab.count(css(".gaps .intended circle")) == 2

  // Each axis starts at 70 and is 360 long, for 300 ms of hold or 500 ms of gap.
  expect tab.attribute(css(".holds .stray circle:last-of-type"), "cx") == "112"
  expect tab.attribute(css(".gaps .stray circle"), "cx") == "98.8"
  expect tab.attribute(css(".holds .cut"), "x1") == "130"
  choose(tab, "Hold 30 ms, delay 300 ms, held keys type once: 3 to fix")
  expect tab.attribute(css(".gaps .cut"), "x1") == "286"
  expect tab.name_of(css(".gaps svg")) == "Left of the line: 1 stray, 2 meant"
  expect tab.name_of(css(".holds svg")) == "Left of the line: 0 stray, 0 meant"
}
