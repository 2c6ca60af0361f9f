import test_tabs { css, open_tab, role, wait }
import ../hands { choose, read_all, type_shakily }

with test_tabs

test "no control on any step takes a shaky second click" {
  step = each("1. Type", "2. Check", "3. Compare", "4. Set up")
  tab = open_tab("/")
  type_shakily(tab)

  // A click on the step that's already shown does nothing, so it wouldn't count as a first click.
  if step == "1. Type" { choose(tab, "2. Check") }
  choose(tab, step)
  before = tab.screen()

  // Most controls are named by their text. Of those that aren't, this has one of each kind.
  named = read_all(tab, ":is(button, [role=tab]):not([aria-label], [aria-disabled=true])")
  others: List<Text> = match step {
    "2. Check" => ["Other slip", "Press 1, “a”, Meant"]
    "3. Compare" => ["Hold off, delay off, held keys type once: 2 to fix"]
    else => []
  }

  expect named.size >= 6
  for control in named + others {
    tab.click(control)
    expect tab.screen() == before
  }
}

test "a second click counts from 0.4 seconds after the first, and ignored ones don't put that off" {
  tab = open_tab("/")
  type_shakily(tab)
  choose(tab, "4. Set up")
  choose(tab, "Mac")
  wait(390ms)
  tab.click("Linux")
  expect read_all(tab, "[aria-selected=true]") == ["4. Set up", "Mac"]
  wait(10ms)
  tab.click("Linux")
  expect read_all(tab, "[aria-selected=true]") == ["4. Set up", "Linux"]
}

test "a shaky click on Start over can't go on to erase the typing" {
  tab = open_tab("/")
  type_shakily(tab)
  choose(tab, "Start over")
  tab.click("Erase it")
  expect tab.count(role(:dialog)) == 1
  choose(tab, "Keep it")
  expect read_all(tab, ".typed-text") == ["aall wqeek theee"]
}
