import test_tabs { css, open_tab }
import ./hands { choose, read_all, type_steadily }

with test_tabs

test "the example goes all the way through, and says that it's made up" {
  tab = open_tab("/")
  choose(tab, "See an example")
  expect tab.has_text(css(".example"), "made-up")

  // Its script has 9 bounces, 7 brushes, 2 held keys that repeat 4 times each, and one light l.
  expect read_all(tab, ".tally b") == ["114", "9", "7", "2", "0"]
  choose(tab, "Find my settings")
  expect read_all(tab, ".advice h3") == ["These settings leave 1 letter to fix, instead of 24."]
  expect read_all(tab, ".advice li") == ["will The “l” was down for 36 ms."]
}

test "nothing of the example is left when the person types for themselves" {
  way_back = each("Type it yourself", "1. Type")
  tab = open_tab("/")
  choose(tab, "See an example")
  choose(tab, "Other slip")
  choose(tab, way_back)
  type_steadily(tab, "all")
  choose(tab, "2. Check")
  expect read_all(tab, ".tally b") == ["3", "0", "0", "0", "0"]
  expect tab.count(css(".example")) == 0
}
