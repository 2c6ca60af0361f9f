import test_tabs { BrowserTab, css, open_tab }
import ../hands { choose, hold_down, open_with_touches, read_all, strike, type_steadily }
import ../rules/filter { Filter }
import ../rules/model { Settings, Touches, lost, presses_of, send }
import ../rules/press { text_of }
import ./words { describe }

with test_tabs

const copied = "all week the bees have been buzzing in the apple trees, so i will carry my coffee"

// No delay falls between the 14 bounces and the 11 double letters, so the best one swallows all 11.
fn open_with_quick_doubles() -> BrowserTab {
  tab = open_tab("/")
  var last = ' '
  for letter in copied.chars {
    key = if letter == ' ' { "space" } else { "{letter}" }
    strike(tab, key, after: if letter == last { 130ms } else { 600ms })
    if letter is 'a' | 'h' | 'i' | 't' { strike(tab, key, after: 110ms) }
    last = letter
  }

  tab
}

const doubled: List<Text> = [
  "all", "week", "bees", "been", "buzzing", "apple", "trees,", "will", "carry", "coffee", "coffee",
]

test "a long list is drawn in full, wherever a filter is shown" {
  tab = open_with_quick_doubles()
  choose(tab, "3. Compare")
  for place in [".advice", ".replay"] {
    expect read_all(tab, "{place} .swallowed p")
      == ["This would swallow 11 letters that you meant:"]
    expect read_all(tab, "{place} .in-word") == doubled
    expect read_all(tab, "{place} mark").join("") == "leeezpelrfe"
  }

  choose(tab, "4. Set up")
  for computer in ["Windows", "Linux"] {
    choose(tab, computer)
    expect read_all(tab, ".advice .in-word") == doubled
  }
}

test "no style cuts the list short, on a phone, a desktop or paper" {
  set_time_limit(120s)
  tab = open_with_quick_doubles()
  choose(tab, "4. Set up")
  for (width, is_printing) in [(390, false), (1280, false), (800, true)] {
    tab.resize(width, 800)
    tab.set_printing(is_printing)
    items = tab.bounding_boxes(css(".swallowed li"))
    expect items.size == doubled.size
    for holder in [".swallowed ul", ".swallowed", ".advice"] {
      box = tab.bounding_box(css(holder))
      expect items.all(
        item => item.height > 20.0 and item.y + item.height <= box.y + box.height + 1.0
      )
      expect not tab.overflows_horizontally(css(holder))
    }
  }
}

// The second l of "all" comes from holding the key. That press lasts 600 ms, and repeats at 500.
fn open_with_held_double(is_after_bounce: Bool) -> BrowserTab {
  tab = open_tab("/")
  strike(tab, "a", hold: 250ms)
  if is_after_bounce { strike(tab, "l", hold: 10ms) }
  hold_down(tab, "l", 1, after: 70ms, linger: 100ms)
  choose(tab, "2. Check")
  if is_after_bounce {
    choose(tab, "Press 2, “l”, Meant")
    choose(tab, "Bounce")
    choose(tab, "Next press")
    choose(tab, "Meant")
  }

  choose(tab, "3. Compare")
  tab
}

fn pick(tab: BrowserTab, pair: Str) { choose(tab, css(`.cell[aria-label^="` + pair + `:"]`)) }

test "a repeat that's stopped or cut short is put down to holding the key" {
  tab = open_with_held_double(false)
  choose(tab, "Make held keys type once")
  expect read_all(tab, ".replay .swallowed li") == ["all The “l” came from holding the key."]
  choose(tab, "Let held keys repeat")
  expect read_all(tab, ".replay .swallowed") == ["Every letter you meant gets through."]
  pick(tab, "Hold 150 ms, delay off")
  expect read_all(tab, ".replay .swallowed li") == ["all The “l” came from holding the key."]
}

test "a repeat that's lost with its press isn't said to have come too soon itself" {
  tab = open_with_held_double(true)
  pick(tab, "Hold off, delay 100 ms")
  expect read_all(tab, ".replay .swallowed li") == [
    "all The “l” came 70 ms after the last.",
    "all The “l” came from holding the key, which was pressed 70 ms after the last.",
  ]
}

test "a word is shown with the double letter that was typed by holding its key" {
  tab = open_with_held_double(false)
  pick(tab, "Hold 300 ms, delay off")
  expect read_all(tab, ".replay .swallowed li")
    == ["all The “a” was down for 250 ms.", "all The “l” came from holding the key."]
}

test "a double letter is still meant when its key was held a little too long" {
  tab = open_tab("/")
  strike(tab, "a")
  hold_down(tab, "l", 2, after: 250ms, interval: 0ms, linger: 100ms)
  type_steadily(tab, " week")
  choose(tab, "3. Compare")
  choose(tab, "Every filter off")
  choose(tab, "Make held keys type once")
  expect read_all(tab, ".screen") == ["al week"]
  expect read_all(tab, ".replay .swallowed li") == ["all The “l” came from holding the key."]
  expect read_all(tab, ".advice h3")
    == ["None of the settings we tried would help, so leave them off."]
}

test "any recording's replay and list agree with the plain filter" (
  touches: Touches,
  settings: Settings,
) {
  set_time_limit(5m)
  presses = presses_of(touches)
  tab = open_with_touches(touches, "comparing")
  choose(tab, "Every filter off")
  expect read_all(tab, ".screen") == [text_of(send(presses, Filter {}).map(it => it.letter))]

  // The grid has no 250 or 350 ms, and no choice about repeats if there were none.
  wanted = settings.filter()
  filter = Filter {
    hold_ms: if wanted.hold_ms > 200 { 300 } else { wanted.hold_ms },
    delay_ms: if wanted.delay_ms > 200 { 300 } else { wanted.delay_ms },
    stops_repeats: wanted.stops_repeats and touches.any(touch => touch.repeats > 0),
  }

  if filter.stops_repeats { choose(tab, "Make held keys type once") }
  pick(tab, describe(filter))
  shown = send(presses, filter).filter(it => it.gets_through)
  expect read_all(tab, ".screen").join("") == text_of(shown.map(it => it.letter))
  expect read_all(tab, ".replay mark") == lost(touches, filter).map(it => "{it.letter}")
}
