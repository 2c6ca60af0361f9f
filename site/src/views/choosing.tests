import test_tabs { BrowserTab, css, open_tab, role }
import ../hands {
  advised, choose, keep, keep_each, open_with, read_all, tally, type_shakily, type_slowly,
}

with test_tabs

fn open_with_three() -> BrowserTab {
  tab = open_tab("/")
  type_shakily(tab)
  keep(tab)
  keep_each(tab, ["th+ree"])
  type_slowly(tab, "a+d+d")
  tab
}

test "a correction changes only the chosen recording, and a kept one's outlasts the tab" {
  tab = open_with_three()
  choose(tab, "I’m done typing")
  expect tally(tab) == "3 0 2 0 0 0"
  for target in ["Recording 1", "Press 14, “e”, Held too long", "Recording 2"] {
    choose(tab, target)
  }

  expect read_all(tab, ".inspector h3") == ["Press 3 of 6: “h”"]
  choose(tab, "Other slip")
  for (name, labels) in [("1", "11 0 1 1 1 0"), ("2", "5 0 0 0 0 1"), ("3", "3 0 2 0 0 0")] {
    choose(tab, "Recording {name}")
    expect tally(tab) == labels
  }

  tab.close()
  later = open_tab("/")
  choose(later, "2. Check")
  expect tally(later) == "5 0 0 0 0 1"
}

test "corrections are kept with their recording, and don't land on the next" {
  tab = open_tab("/")
  type_slowly(tab, "all")
  for target in ["2. Check", "Other slip", "1. Type"] { choose(tab, target) }
  keep(tab)
  type_slowly(tab, "three")
  choose(tab, "2. Check")
  expect tally(tab) == "5 0 0 0 0 0"
  choose(tab, "Recording 1")
  expect tally(tab) == "2 0 0 0 0 1"
}

test "any recording is replayed and plotted, with the pair that's chosen" {
  tab = open_with_three()
  for target in ["3. Compare", "Every filter off"] { choose(tab, target) }
  for (name, typed, strays) in [
    ("1", "aall wqeek theee", 2), ("2", "thhree", 1), ("3", "aaddd", 2),
  ] {
    choose(tab, "Recording {name}")
    expect read_all(tab, ".screen") == [typed]
    expect read_all(tab, ".plotted") == ["The timings of recording {name}"]
    expect tab.count(css(".holds .stray circle")) == strays
  }

  // Only the first has a key that repeated.
  expect tab.is_visible("Make held keys type once")
}

test "the choice outlasts a reload and a change of step, until the person goes back to Type" {
  tab = open_with_three()
  for target in ["2. Check", "Recording 2", "3. Compare"] { choose(tab, target) }
  tab.reload()
  expect read_all(tab, "[aria-selected=true]") == ["3. Compare", "Recording 2"]
  for target in ["1. Type", "I’m done typing"] { choose(tab, target) }
  expect read_all(tab, "[aria-selected=true]") == ["2. Check", "Recording 3"]
}

test "two tabs correct one recording, which stays chosen when another is kept" {
  (one, other) = (open_tab("/"), open_tab("/"))
  keep_each(one, ["all"])
  for target in ["2. Check", "Other slip"] { choose(one, target) }
  for target in ["2. Check", "Next press", "Bounce", "1. Type"] { choose(other, target) }
  keep_each(other, ["three"])
  expect read_all(one, "[aria-selected=true]") == ["2. Check", "Recording 1"]
  expect tally(one) == "1 0 1 0 0 1"
}

test "a correction that the browser won't store is refused, and the recording stays" {
  tab = open_tab("/")
  keep_each(tab, ["all"])
  choose(tab, "2. Check")
  tab.set_storage_full(true)
  choose(tab, "Other slip")
  expect tab.has_text(role(:alert), "wouldn’t store your last correction")
  expect tally(tab) == "3 0 0 0 0 0"
}

test "the example is shown alone, can't be kept, and leaves a kept recording as it was" {
  set_time_limit(120s)
  tab = open_with(kept: [:bounces])
  for target in ["See an example", "4. Set up", "3. Compare"] {
    choose(tab, target)
    expect not tab.is_visible("Keep this and type another")
    expect tab.count(css(".recordings, .choosing, .invitation, .trial")) == 0
  }

  expect read_all(tab, ".advice h3") == ["These settings leave 1 letter to fix, instead of 24."]
  for target in ["2. Check", "Meant", "Type it yourself", "2. Check"] { choose(tab, target) }
  expect tally(tab) == "116 0 10 0 0 0"
  choose(tab, "3. Compare")
  expect advised(tab) == "These settings leave nothing to fix, instead of 10. | Off | 100 ms"
}
