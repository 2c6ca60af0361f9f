import test_tabs { BrowserTab, css, open_tab, role, wait }
import ../hands { choose, read_all, strike, type_shakily, type_steadily }

with test_tabs

test "no control on any step takes a shaky second click" {
  step = each("1. Type", "2. Check", "3. Compare", "4. Set up")
  tab = open_tab("/")
  type_shakily(tab)

  // A click on the step that's already shown does nothing, so it wouldn't count as a first click.
  if step == "1. Type" { choose(tab, "2. Check") }
  choose(tab, step)
  before = tab.screen()

  // Most controls are named by their text. Of those that aren't, this has one of each kind.
  named = read_all(tab, ":is(button, [role=tab]):not([aria-label], [aria-disabled=true])")
  others: List<Text> = match step {
    "2. Check" => ["Other slip", "Press 1, “a”, Meant"]
    "3. Compare" => ["Hold off, delay off, held keys type once: 2 to fix"]
    else => []
  }

  expect named.size >= 6
  for control in named + others {
    tab.click(control)
    expect tab.screen() == before
  }
}

test "a second click counts from 0.4 seconds after the first, and ignored ones don't put that off" {
  tab = open_tab("/")
  type_shakily(tab)
  choose(tab, "4. Set up")
  choose(tab, "Mac")
  wait(390ms)
  tab.click("Linux")
  expect read_all(tab, "[aria-selected=true]") == ["4. Set up", "Mac"]
  wait(10ms)
  tab.click("Linux")
  expect read_all(tab, "[aria-selected=true]") == ["4. Set up", "Linux"]
}

test "a shaky click on Start over can't go on to erase the typing" {
  tab = open_tab("/")
  type_shakily(tab)
  choose(tab, "Start over")
  tab.click("Erase it")
  expect tab.count(role(:dialog)) == 1
  choose(tab, "Keep it")
  expect read_all(tab, ".typed-text") == ["aall wqeek theee"]
}

type Key = tab | enter | escape | backspace | left
type Mishap = brush(Key) | bouncing_brush(Key) | detour(is_shaky: Bool)
data Turn { mishap: Mishap, is_before_space: Bool }
type Turns = List<Turn> where it.size <= 4

fn click(tab: BrowserTab, target: Str, is_shaky: Bool) {
  wait(500ms)
  if is_shaky { tab.double_click(target) } else { tab.click(target) }
}

test "no brushed key or shaky click makes either box lose the typing that follows" (
  is_practice: Bool,
  turns: Turns,
) {
  set_time_limit(120s)
  tab = open_tab("/")
  if is_practice {
    type_shakily(tab)
    for target in ["4. Set up", "Practice typing"] { choose(tab, target) }
  }

  var expected = "a"
  type_steadily(tab, expected)
  for turn in turns {
    match turn.mishap {
      :brush(key) => strike(tab, key.name, after: 20ms, hold: 30ms)
      :bouncing_brush(key) => for _ in 0..2 { strike(tab, key.name, after: 80ms, hold: 30ms) }
      :detour(is_shaky) if is_practice => {
        click(tab, "Clear", is_shaky)
        expected = ""
      }
      :detour(is_shaky) => for target in ["Start over", "Keep it"] { click(tab, target, is_shaky) }
    }

    next = if turn.is_before_space { " b" } else { "c" }
    wait(500ms)
    type_steadily(tab, next)
    expected += next
    expect read_all(tab, ".typed-text") == [expected.trim()]
  }
}
