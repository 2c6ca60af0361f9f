import test_tabs { BrowserTab, css, open_tab, role }
import ../hands {
  advised, choose, hold_down, keep, keep_each, listed, open_with, read_all, type_sentence,
  type_slowly,
}

with test_tabs

fn offers_only_type(tab: BrowserTab) -> Bool {
  tab.is_visible("Just start typing.")
    and listed(tab).is_empty()
    and ["2. Check", "3. Compare", "4. Set up"].all(step => tab.is_disabled(step))
}

test "a seventh is refused but advised on, and can be kept once another is removed" {
  set_time_limit(120s)
  tab = open_tab("/")
  keep_each(tab, ["a+", "t+hre", "a+dd a", "a+ll w", "t+hree", "a+dd a l"])
  type_slowly(tab, "a+ll we")
  seven: List<Text> = ["aa", "tthre", "aadd a", "aall w", "tthree", "aadd a l", "aall we"]
  choose(tab, "3. Compare")
  keep(tab)
  expect tab.has_text(role(:alert), "only 6 recordings can be")
  expect advised(tab) == "These settings leave nothing to fix, instead of 7. | Off | 100 ms"

  before = tab.screen()
  for target in ["Remove recording 2", "Keep it"] { choose(tab, target) }
  expect listed(tab) == seven and tab.screen() == before

  for target in ["Remove recording 2", "Remove it"] { choose(tab, target) }
  expect listed(tab) == seven.filter(text => text != "tthre")
  expect read_all(tab, ".recordings b") == List.filled_by(6, i => "Recording {i + 1}")
  expect tab.count(role(:alert)) == 0 and tab.has_text(css(".advice h3"), "instead of 6.")
  keep(tab)
  expect listed(open_tab("/")) == seven.filter(text => text != "tthre")
}

test "two tabs list each other's recordings, and forgetting in one leaves none in any" {
  set_time_limit(120s)
  (one, other) = (open_tab("/"), open_tab("/"))
  type_sentence(one, :bounces)
  keep(one)
  keep_each(other, ["three"])
  for tab in [one, other] {
    expect listed(tab) == ["aall wweekk tthhe bbeess hhaav…", "three"]
  }

  choose(other, "3. Compare")
  for target in ["Forget everything", "Forget them"] { choose(one, target) }
  for tab in [one, other, open_tab("/")] { expect offers_only_type(tab) }
  type_slowly(other, "all")
  expect read_all(other, ".typed-text") == ["all"]
}

test "forgetting asks first, and takes the current typing, the computer and what's damaged" {
  tab = open_tab("/")
  tab.store(:unsent, "kept/damaged", "three")
  keep_each(tab, ["all"])
  type_slowly(tab, "three")
  for target in ["4. Set up", "Mac", "Forget everything", "Keep them"] { choose(tab, target) }
  expect listed(tab) == ["all", "three"]
  for target in ["Forget everything", "Forget them"] { choose(tab, target) }
  expect offers_only_type(tab) and tab.is_focused("Your typing")
  expect tab.has_text(css(".passage"), "all week") and tab.stored(:unsent, "kept/damaged") is none
  tab.reload()
  expect offers_only_type(tab)
  for target in ["See an example", "4. Set up"] { choose(tab, target) }
  expect read_all(tab, "[aria-selected=true]") == ["4. Set up", "Windows"]
}

test "removing the chosen recording shows the last, and removing them all goes back to Type" {
  step = each("2. Check", "3. Compare")
  tab = open_tab("/")
  keep_each(tab, ["all week", "three"])
  for target in [step, "Recording 1", "Remove recording 1", "Remove it"] { choose(tab, target) }
  expect read_all(tab, ".screen, .word .keycap").join("") == "three"
  for target in ["Remove recording 1", "Remove it"] { choose(tab, target) }
  expect offers_only_type(tab)
}

test "a question stays with its recording while another tab removes one" {
  (one, other) = (open_tab("/"), open_tab("/"))
  keep_each(one, ["all", "three", "add a", "all w"])
  choose(one, "Remove recording 2")
  for target in ["Remove recording 1", "Remove it"] { choose(other, target) }
  choose(one, "Remove it")
  expect listed(other) == ["add a", "all w"]

  choose(one, "Remove recording 1")
  for target in ["Remove recording 1", "Remove it"] { choose(other, target) }
  expect one.count(role(:dialog)) == 0 and listed(one) == ["all w"]
}

test "a correction doesn't bring back a recording whose removal this tab hasn't heard of" {
  tab = open_tab("/")
  keep_each(tab, ["all"])
  choose(tab, "2. Check")
  for key in tab.stored_keys(:unsent) { tab.store(:unsent, key, none, is_heard: false) }
  choose(tab, "Other slip")
  expect offers_only_type(tab) and offers_only_type(open_tab("/"))
}

test "neither a held key nor a shaky click goes on to answer the question" {
  set_time_limit(120s)
  (button, consent) =
    each(("Remove recording 1", "Remove it"), ("Forget everything", "Forget them"))
  tab = open_with(kept: [:bounces])
  way = each("enter", "space", "click")
  if way == "click" {
    choose(tab, button)
    tab.click(consent)
  } else {
    tab.focus(button)
    hold_down(tab, way, 30)
  }

  expect tab.is_visible(consent) and listed(open_tab("/")).size == 1
}

test "after a refusal or a question on Type, a space is typed" {
  tab = open_tab("/")
  keep_each(tab, ["a", "three", "add a", "all w", "three", "add a"])
  type_slowly(tab, "all a")
  detours: List<List<Text>> = [
    ["Keep this and type another"],
    ["Remove recording 1", "Keep it"],
    ["Remove recording 1", "Remove it"],
    ["Forget everything", "Keep them"],
  ]
  for detour in detours {
    for target in detour { choose(tab, target) }
    type_slowly(tab, " a")
  }

  expect read_all(tab, ".typed-text") == ["all a a a a a"]
}
