import test_tabs { BrowserTab, css, open_tab, role, wait }
import ../hands { choose, hold_down, read_all, strike, type_shakily, type_steadily }

with test_tabs

test "no control on any step takes a shaky second click" {
  step = each("1. Type", "2. Check", "3. Compare", "4. Set up")
  tab = open_tab("/")
  type_shakily(tab)

  // A click on the step that's already shown does nothing, so it wouldn't count as a first click.
  if step == "1. Type" { choose(tab, "2. Check") }
  choose(tab, step)
  before = tab.screen()

  // Most controls are named by their text. Of those that aren't, this has one of each kind.
  named = read_all(tab, ":is(button, [role=tab]):not([aria-label], [aria-disabled=true])")
  others: List<Text> = match step {
    "2. Check" => ["Other slip", "Press 1, “a”, Meant"]
    "3. Compare" => ["Hold off, delay off, held keys type once: 2 to fix"]
    else => []
  }

  expect named.size >= 6
  for control in named + others {
    tab.click(control)
    expect tab.screen() == before
  }
}

test "a second click counts from 0.4 seconds after the first, and ignored ones don't put that off" {
  tab = open_tab("/")
  type_shakily(tab)
  choose(tab, "4. Set up")
  choose(tab, "Mac")
  wait(390ms)
  tab.click("Linux")
  expect read_all(tab, "[aria-selected=true]") == ["4. Set up", "Mac"]
  wait(10ms)
  tab.click("Linux")
  expect read_all(tab, "[aria-selected=true]") == ["4. Set up", "Linux"]
}

test "a shaky click on Start over can't go on to erase the typing" {
  tab = open_tab("/")
  type_shakily(tab)
  choose(tab, "Start over")
  tab.click("Erase it")
  expect tab.count(role(:dialog)) == 1
  choose(tab, "Don’t erase")
  expect read_all(tab, ".typed-text") == ["aall wqeek theee"]
}

fn click(tab: BrowserTab, target: Str, is_shaky: Bool) {
  wait(500ms)
  if is_shaky { tab.double_click(target) } else { tab.click(target) }
}

fn expect_typing_goes_on(tab: BrowserTab, next: Str) {
  before = read_all(tab, ".typed-text").join("")
  wait(500ms)
  type_steadily(tab, next)
  expect read_all(tab, ".typed-text") == [(before + next).trim()]
}

test "no brushed key or shaky click makes either box lose the typing that follows" {
  set_time_limit(120s)
  is_practice = each(false, true)
  next = each(" b", "c")
  tab = open_tab("/")
  type_shakily(tab)
  if is_practice {
    for target in ["4. Set up", "Practice typing"] { choose(tab, target) }
    expect_typing_goes_on(tab, "a")
  }

  for is_shaky in [false, true] {
    for key in ["tab", "enter", "escape", "backspace", "left"] {
      strike(tab, key, after: 20ms, hold: 30ms)
      if is_shaky { strike(tab, key, after: 80ms, hold: 30ms) }
      expect_typing_goes_on(tab, next)
    }

    detour: List<Text> = if is_practice { ["Clear"] } else { ["Start over", "Don’t erase"] }
    for target in detour { click(tab, target, is_shaky) }
    expect_typing_goes_on(tab, next)
  }
}

test "Tab leaves the box from 0.4 seconds after a letter, even if its release never came" {
  is_released = each(true, false)
  tab = open_tab("/")
  tab.key_down("a")
  if is_released { tab.key_up("a") }
  wait(390ms)
  tab.press("tab")
  expect tab.is_focused("Your typing")
  wait(10ms)
  tab.press("tab")
  expect tab.is_focused("I’m done typing")
}

test "an arrow key that's held for a second moves one step, or one computer" {
  tab = open_tab("/")
  choose(tab, "See an example")
  tab.focus("2. Check")
  hold_down(tab, "right", 10)
  expect read_all(tab, "[aria-selected=true]") == ["3. Compare"]
  expect tab.is_focused("3. Compare") and tab.has_text(css(".example"), "made-up")

  choose(tab, "4. Set up")
  tab.focus("Windows")
  hold_down(tab, "right", 10)
  expect read_all(tab, "[aria-selected=true]") == ["4. Set up", "Mac"]
  expect tab.is_focused("Mac")
}

type Manner = tapped | bounced | held

test "one press moves one tab in either row, however it's made, and the focus goes with it" {
  set_time_limit(120s)
  manner = each(Manner.all)
  row: List<Text> =
    each(["1. Type", "2. Check", "3. Compare", "4. Set up"], ["Windows", "Mac", "Linux"])
  tab = open_tab("/")
  type_shakily(tab)
  choose(tab, "4. Set up")
  for at, start in row {
    last = row.size - 1
    moves = [
      ("right", (at + 1) % row.size),
      ("left", (at + last) % row.size),
      ("home", 0),
      ("end", last),
    ]
    for (key, to) in moves {
      choose(tab, start)
      tab.focus(start)
      if manner == :held { hold_down(tab, key, 25) } else { strike(tab, key, after: 500ms) }
      if manner == :bounced { strike(tab, key, after: 60ms) }
      expect tab.attribute(row[to], "aria-selected") == "true" and tab.is_focused(row[to])
    }
  }
}

test "Enter or Space works a button once, however long it's held" {
  key = each("enter", "space")
  tab = open_tab("/")
  choose(tab, "See an example")
  tab.focus("Next press")
  hold_down(tab, key, 30)
  expect read_all(tab, ".inspector h3") == ["Press 3 of 132: “l”"]
}

test "a held Enter doesn't go on to answer the question that it opened" {
  tab = open_tab("/")
  type_shakily(tab)
  tab.focus("Start over")
  hold_down(tab, "enter", 30)
  expect tab.count(role(:dialog)) == 1
}

type Way = mouse | enter | space | arrow

fn press_for(tab: BrowserTab, way: Way, hold: Duration) {
  if way == :mouse {
    tab.hover("Next press")
    tab.pointer_down()
    wait(hold)
    tab.pointer_up()
  } else {
    strike(tab, if way == :arrow { "right" } else { way.name }, after: 0ms, hold: hold)
  }
}

test "however long a press and the next are held, just the pause between them makes it a bounce" {
  set_time_limit(120s)
  way = each(Way.all)
  (first, second) = (each(120ms, 680ms), each(60ms, 680ms))

  // With `--browser`, an arrow seems to come early by the real time that it takes to arrive.
  long_enough = if way == :arrow { 450ms } else { 400ms }
  (pause, acts) = each((60ms, 1), (390ms, 1), (long_enough, 2))
  tab = open_tab("/")
  type_steadily(tab, "all")
  choose(tab, "2. Check")
  tab.focus(if way == :arrow { "2. Check" } else { "Next press" })
  wait(500ms)
  press_for(tab, way, first)
  wait(pause)
  press_for(tab, way, second)
  if way == :arrow {
    expect tab.attribute(["3. Compare", "4. Set up"][acts - 1], "aria-selected") == "true"
  } else {
    expect read_all(tab, ".inspector h3") == ["Press {1 + acts} of 3: “l”"]
  }
}

test "the bounce of a held key doesn't answer the question that it opened, even if it's held too" {
  key = each("enter", "space")
  tab = open_tab("/")
  type_shakily(tab)
  tab.focus("Start over")
  hold_down(tab, key, 4)
  hold_down(tab, key, 3, after: 60ms, interval: 0ms, linger: 100ms)
  expect tab.count(role(:dialog)) == 1
  strike(tab, key, after: 500ms)
  expect tab.count(role(:dialog)) == 0
}

test "a finger's tap works a button or a tab, and its bounce doesn't" {
  tab = open_tab("/")
  choose(tab, "See an example")
  for (target, bounce, step) in [
    ("Find my settings", "4. Set up", "3. Compare"),
    ("2. Check", "Type it yourself", "2. Check"),
  ] {
    wait(500ms)
    tab.tap(target)
    wait(150ms)
    tab.tap(bounce)
    expect read_all(tab, "[aria-selected=true]") == [step]
  }
}
