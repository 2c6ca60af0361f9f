import test_tabs { BrowserTab, css, open_blank_tab, open_tab, wait }
import ./hands {
  advised, choose, keep, keep_each, listed, read_all, strike, tally, type_shakily, type_steadily,
}

with test_tabs

// README.md gives these answers.
test "the example goes all the way through, and says that it's made up" {
  tab = open_tab("/")
  choose(tab, "See an example")
  expect tab.has_text(css(".example"), "made-up")

  // Its script has 9 bounces, 7 brushes, 2 held keys that repeat 4 times each, and one light l.
  expect tally(tab) == "114 0 9 7 2 0"
  choose(tab, "Find my settings")
  expect advised(tab)
    == "These settings leave 1 letter to fix, instead of 24. | 50 ms | 100 ms | Type once"
  expect read_all(tab, ".advice li") == ["will The “l” was down for 36 ms."]
  for target in ["Set up my computer", "Mac"] { choose(tab, target) }
  expect advised(tab)
    == "These settings leave 9 letters to fix, instead of 24. | 70 ms | Off | Type once"
}

test "nothing of the example is left when the person types for themselves" {
  way_back = each("Type it yourself", "1. Type")
  tab = open_tab("/")
  choose(tab, "See an example")
  choose(tab, "Other slip")
  choose(tab, way_back)
  type_steadily(tab, "all")
  choose(tab, "2. Check")
  expect tally(tab) == "3 0 0 0 0 0"
  expect tab.count(css(".example")) == 0
}

test "a reload keeps the step, the typing and the corrections" {
  tab = open_tab("/")
  type_shakily(tab)
  choose(tab, "I’m done typing")
  choose(tab, "Meant")
  choose(tab, "Find my settings")
  tab.reload()
  expect read_all(tab, ".advice h3") == ["These settings leave nothing to fix, instead of 3."]
  expect open_tab("/").is_visible("Just start typing.")
}

test "the example takes corrections, and is still the example after a reload" {
  tab = open_tab("/")
  choose(tab, "See an example")
  choose(tab, "Other slip")
  tab.reload()
  expect tab.has_text(css(".example"), "made-up")
  expect tally(tab) == "114 0 8 7 2 1"
}

test "a reload changes nothing that any step shows, whichever choices were made" {
  set_time_limit(120s)
  computer = each("Windows", "Mac", "Linux")
  tab = open_tab("/")
  choose(tab, "Another sentence")
  if each(false, true) { choose(tab, "See an example") } else { type_shakily(tab) }
  for target in ["2. Check", "Other slip", "4. Set up", computer] { choose(tab, target) }
  for step in ["3. Compare", "2. Check", "4. Set up", "1. Type"] {
    choose(tab, step)
    before = tab.screen()
    tab.reload()
    expect tab.screen() == before
    if step == "4. Set up" {
      expect read_all(tab, "[aria-selected=true]") == [step, computer]
    }
  }
}

test "an old correction never lands on a new recording" {
  tab = open_tab("/")
  type_steadily(tab, "all")
  for target in ["2. Check", "Bounce", "1. Type", "Start over", "Erase it"] { choose(tab, target) }
  type_steadily(tab, "all")
  choose(tab, "2. Check")
  expect tally(tab) == "3 0 0 0 0 0"
}

test "a letter typed just after a reload isn't taken for a bounce" {
  tab = open_tab("/")
  choose(tab, "Another sentence")
  type_steadily(tab, "thre")
  tab.reload()
  strike(tab, "e", after: 10ms)
  choose(tab, "3. Compare")
  expect read_all(tab, ".screen") == ["three"]
  expect tab.is_visible("Hold off, delay 500 ms: 0 to fix")
}

test "damaged storage gives a fresh start" {
  tab = open_blank_tab()
  tab.store(:tab, "session", `{"presses":[{"hold_ms":-1}]}`)
  tab.visit("/")
  type_steadily(tab, "all")
  expect read_all(tab, ".typed-text") == ["all"]
}

test "every step fits the screen, and every button is large" {
  set_time_limit(120s)
  tab = open_tab("/")
  tab.resize(each(390, 1280), 800)
  for next in ["See an example", "Find my settings", "Set up my computer", "Type it yourself"] {
    expect not tab.overflows_horizontally(css("html, .grid > div"))
    expect tab.bounding_boxes(css("button")).all(box => box.width >= 44.0 and box.height >= 50.0)
    choose(tab, next)
  }
}

test "the keyboard alone gets from the typing to the settings" {
  tab = open_tab("/")
  type_shakily(tab)
  for key in ["tab", "enter", "tab", "space"] { strike(tab, key, after: 500ms) }
  expect read_all(tab, ".advice .figure") == ["50 ms", "50 ms", "Type once"]
}

// Presses Tab until the focus comes to a control.
fn tab_to(tab: BrowserTab, target: Str) {
  wait(500ms)
  for _ in 0..100 {
    if tab.is_focused(target) { return }
    tab.press("tab")
  }

  panic("Tab never came to {target}")
}

fn use(tab: BrowserTab, target: Str, key: Str = "enter") {
  tab_to(tab, target)
  strike(tab, key, after: 500ms)
}

test "the keyboard alone corrects a label, tries a pair and picks a computer" {
  tab = open_tab("/")
  type_shakily(tab)
  for target in ["I’m done typing", "Next stray", "Meant", "Find my settings"] { use(tab, target) }
  use(tab, "Hold off, delay off, held keys type once: 1 to fix")
  expect read_all(tab, ".screen") == ["aall wqeek the"]
  use(tab, "Set up my computer")
  use(tab, "Windows", key: "end")
  expect read_all(tab, ".directions b") == ["off", "on, about 50 ms", "off"]
}

test "no step has a slider, or anything else to drag" {
  tab = open_tab("/")
  for next in ["See an example", "Find my settings", "Set up my computer", "Type it yourself"] {
    expect tab.count(css("[type=range], [role=slider], [draggable=true]")) == 0
    choose(tab, next)
  }
}

test "random use never breaks the page" {
  set_time_limit(120s)
  tab = open_tab("/")
  type_shakily(tab)
  tab.run_random_steps(120)
}

test "with seven recordings, every step still fits the screen, and every button is large" {
  set_time_limit(120s)
  tab = open_tab("/")
  tab.resize(each(390, 1280), 800)
  keep_each(tab, ["a+l", "t+hre", "a+dd ", "a+ll ", "t+hre", "a+dd "])
  type_shakily(tab)
  keep(tab)
  for next in ["2. Check", "3. Compare", "4. Set up", "1. Type"] {
    expect not tab.overflows_horizontally(css("html, .grid > div, .fixes > div"))
    expect tab.bounding_boxes(css("button")).all(box => box.width >= 44.0 and box.height >= 50.0)
    choose(tab, next)
  }
}

test "the keyboard alone keeps, chooses and removes a recording" {
  set_time_limit(120s)
  tab = open_tab("/")
  type_steadily(tab, "all")
  use(tab, "Keep this and type another", key: "space")
  type_steadily(tab, "three")
  use(tab, "I’m done typing")
  use(tab, "Recording 2", key: "left")
  expect read_all(tab, ".inspector h3") == ["Press 1 of 3: “a”"]
  for target in ["Remove recording 1", "Remove it"] { use(tab, target) }
  expect listed(tab) == ["three"]
}

test "random use never breaks the page, with recordings kept" {
  set_time_limit(120s)
  tab = open_tab("/")
  keep_each(tab, ["a+ll", "thre+"])
  type_shakily(tab)
  tab.run_random_steps(120)
}
