import test_tabs { BrowserTab, css, open_tab }
import ../hands { advised, choose, keep_each, open_with, read_all, type_sentence, type_slowly }

with test_tabs

fn finding(tab: BrowserTab) -> Text { read_all(tab, ".trial .finding").join("") }

test "the first day's advice is tried on the second, on Compare and for each computer" {
  set_time_limit(120s)
  tab = open_with(kept: [:bounces])
  choose(tab, "3. Compare")
  expect tab.count(css(".trial")) == 0

  choose(tab, "1. Type")
  type_sentence(tab, :light_slips)
  choose(tab, "3. Compare")
  expect finding(tab)
    == "Going by recording 1 alone, we would have picked hold off, delay 100 ms. "
      + "On recording 2, that leaves 4 letters to fix, instead of 4."
  expect tab.has_text(css(".trial"), "This isn’t your advice")
  expect read_all(tab, ".trial .swallowed") == ["Every letter you meant gets through."]

  for target in ["4. Set up", "Mac"] { choose(tab, target) }
  expect finding(tab)
    == "Going by recording 1 alone, we would have picked hold 70 ms, delay off. "
      + "On recording 2, that leaves nothing to fix, instead of 4."

  // The directions are the advice's, and not the trial's.
  choose(tab, "Linux")
  expect read_all(tab, ".directions b") == ["on, about 50 ms", "on, about 100 ms", "on"]
}

// This starts on Set up, with Mac chosen.
fn expect_the_slips_to_count_as_meant(tab: BrowserTab) {
  expect read_all(tab, "[aria-selected=true]") == ["4. Set up", "Mac"]
  expect advised(tab) == "No setting suits all your recordings, so leave them off. | Off | Off"
  expect finding(tab)
    == "Going by recording 1 alone, we would have picked hold 70 ms, delay off. "
      + "On recording 2, that leaves 4 letters to fix, instead of none. That’s worse than no filter."
  expect read_all(tab, ".trial .in-word") == ["xyellow", "xferries", "xpass", "xthe"]
  expect read_all(tab, ".trial mark") == ["x", "x", "x", "x"]
  choose(tab, "3. Compare")
  expect advised(tab) == "These settings leave nothing to fix, instead of 10. | Off | 100 ms"
}

test "a trial that's worse than no filter says so, and every answer outlasts the tab" {
  set_time_limit(120s)
  tab = open_with(kept: [:bounces, :light_slips])
  choose(tab, "2. Check")
  for _ in 0..4 {
    for target in ["Meant", "Next stray"] { choose(tab, target) }
  }

  for target in ["4. Set up", "Mac"] { choose(tab, target) }
  expect_the_slips_to_count_as_meant(tab)
  tab.close()

  later = open_tab("/")
  expect later.has_text(css(".passage"), "add a little butter")
  choose(later, "4. Set up")
  expect_the_slips_to_count_as_meant(later)
}

test "the trial goes by all the earlier recordings, whichever is being replayed" {
  tab = open_tab("/")
  keep_each(tab, ["a+ll", "thre+", "add a"])
  type_slowly(tab, "a+l+l")
  for target in ["3. Compare", "Recording 2"] { choose(tab, target) }
  expect finding(tab)
    == "Going by recordings 1 to 3 alone, we would have picked no filter. "
      + "On recording 4, that leaves 2 letters to fix, instead of 2."
}

test "removing an earlier recording changes the trial, though the advice is the same pair" {
  set_time_limit(120s)
  tab = open_with(kept: [:bounces, :light_slips], current: :light_b)
  choose(tab, "3. Compare")
  expect finding(tab)
    == "Going by recordings 1 and 2 alone, we would have picked hold 50 ms, delay 100 ms. "
      + "On recording 3, that leaves 1 letter to fix, instead of 2."
  expect read_all(tab, ".trial mark") == ["b"]

  for target in ["Remove recording 1", "Remove it"] { choose(tab, target) }
  expect advised(tab) == "These settings leave 1 letter to fix, instead of 6. | 50 ms | 100 ms"
  expect finding(tab)
    == "Going by recording 1 alone, we would have picked hold 50 ms, delay off. "
      + "On recording 2, that leaves 3 letters to fix, instead of 2. That’s worse than no filter."
}
