// The warning that the advice rests on guesses about typing that wasn't in the sentence.
import json
import test_tabs { BrowserTab, open_tab }
import ../hands {
  advised, choose, keep, open_with, read_all, type_sentence, type_slowly, type_steadily,
}
import ../rules/helpers { long_press, tap }
import ../rules/label { Label }
import ../rules/passages { Passage }
import ../rules/press { Press }
import ../state/shelf { Kept }

with test_tabs

const sentence = Passage.garden.text

const caution = "typing wasn’t in the sentence. This advice may be wrong, "
  + "and may swallow letters that aren’t listed. Look at the labels on Check."

// This only finds a warning that's just under the headline.
fn warning(tab: BrowserTab) -> Text { read_all(tab, ".advice h3 + .warning").join(" ") }

fn expect_everywhere(tab: BrowserTab, expected: Str) {
  for target in ["4. Set up", "Mac", "Linux", "Windows", "3. Compare"] {
    choose(tab, target)
    expect warning(tab) == expected
  }
}

fn type_with_doubles(tab: BrowserTab, text: Str, gap: Duration, within: Duration, hold: Duration) {
  var last: Char? = none
  for letter in text.chars {
    type_steadily(tab, "{letter}", after: if last == letter { within } else { gap }, hold: hold)
    last = letter
  }
}

test "the sentence typed twice has the warning, whether or not a filter is advised" {
  set_time_limit(120s)
  tab = open_tab("/")
  type_with_doubles(tab, "{sentence} {sentence}", 200ms, 160ms, 100ms)
  expect_everywhere(tab, "Some {caution}")
  expect read_all(tab, ".advice .figure") == ["Off", "200 ms"]
  choose(tab, "4. Set up")
  expect read_all(tab, ".advice .figure") == ["Off", "500 ms"]
  choose(tab, "Mac")
  expect read_all(tab, ".advice .figure") == ["Off", "Off"]
}

test "bounces, single slips and the example have no warning" {
  set_time_limit(120s)
  tab = open_tab("/")
  match each("bounces", "slips", "example") {
    "bounces" => type_sentence(tab, :bounces)
    "slips" => {
      choose(tab, "Another sentence")
      type_sentence(tab, :light_slips)
    }
    else => choose(tab, "See an example")
  }

  expect_everywhere(tab, "")
}

test "the warning names just the doubtful recording, on paper too, and goes with it" {
  set_time_limit(120s)
  tab = open_with(current: :bounces)
  type_with_doubles(tab, " hello from bill", 600ms, 90ms, 120ms)
  choose(tab, "3. Compare")
  expect advised(tab) == "These settings leave 2 letters to fix, instead of 14. | Off | 100 ms"
  expect warning(tab) == "Some {caution}"

  keep(tab)
  type_sentence(tab, :light_slips)
  expect_everywhere(tab, "In recording 1, some {caution}")
  for target in ["Favor my newest recording", "4. Set up"] {
    choose(tab, target)
    tab.set_printing(true)
    expect warning(tab) == "In recording 1, some {caution}"
    expect read_all(tab, ".advice .favored").size == 1
    tab.set_printing(false)
  }

  for target in ["Remove recording 1", "Remove it"] { choose(tab, target) }
  expect warning(tab) == ""
}

test "the warning stays until the last doubtful press is corrected" {
  set_time_limit(120s)
  tab = open_tab("/")
  for word in ["all ", "week "] {
    type_slowly(tab, word)
    type_slowly(tab, "xxx", hold: 40ms)
  }

  type_slowly(tab, sentence[9..])
  choose(tab, "3. Compare")
  expect advised(tab) == "There were no stray letters, so you need no filter. | Off | Off"
  for press in [5, 6, 7, 13, 14, 15] {
    expect warning(tab) == "Some {caution}"
    for target in ["2. Check", "Press {press}, “x”, Meant", "Other slip", "3. Compare"] {
      choose(tab, target)
    }
  }

  expect warning(tab) == ""
  expect advised(tab) == "These settings leave nothing to fix, instead of 6. | 50 ms | Off"
}

test "a rough guess is warned of further down, and that stays once the doubt has gone" {
  rough = "Less than half of the sentence was copied, so this is only a rough guess."
  tab = open_tab("/")
  type_slowly(tab, "all ")
  type_slowly(tab, "xxx", hold: 40ms)
  type_slowly(tab, "week")
  choose(tab, "3. Compare")
  expect advised(tab) == "There were no stray letters, so you need no filter. | Off | Off"
  for press in [5, 6, 7] {
    expect warning(tab) == "Some {caution}"
    expect read_all(tab, ".advice .warning") == ["Some {caution}", rough]
    for target in ["2. Check", "Press {press}, “x”, Meant", "Meant", "3. Compare"] {
      choose(tab, target)
    }
  }

  expect warning(tab) == "" and read_all(tab, ".advice .settings ~ .warning") == [rough]
}

test "the warning comes before the favored line, and a trial lists the doubtful letters" {
  set_time_limit(120s)
  tab = open_with(kept: [:bounces])
  type_slowly(tab, "three ")
  type_slowly(tab, "xxx", hold: 40ms)
  type_slowly(tab, Passage.harbor.text[6..])
  for target in ["3. Compare", "Favor my newest recording"] { choose(tab, target) }
  expect advised(tab) == "These settings leave nothing to fix, instead of 10. | Off | 100 ms"
  expect warning(tab) == "In recording 2, some {caution}"
  expect read_all(tab, ".advice .warning + .favored b") == ["recording 2"]

  for target in ["4. Set up", "Mac"] { choose(tab, target) }
  expect advised(tab) == "No setting suits all your recordings, so leave them off. | Off | Off"
  expect read_all(tab, ".trial .finding") == [
    "Going by recording 1 alone, we would have picked hold 70 ms, delay off. "
      + "On recording 2, that leaves 3 letters to fix, instead of none. That’s worse than no filter.",
  ]
  expect read_all(tab, ".trial mark") == ["x", "x", "x"]
}

data Extra { is_held: Bool, correction: Label? }
type Length = u8 where it <= 4
type Place = u8 where it <= 8

// The first two words, typed slowly, with a run of digits after `place` of their letters.
data Padded { place: Place, length: Length, extras: [Extra; 4], holds_first_letter: Bool }
type FewPadded = List<Padded> where 1 <= it.size <= 3

fn Padded.stored(self, turn: Int) -> Text {
  var keys = List<(Char, Bool)>(), corrections = Map<Size, Label>()
  for letter in "all week".chars { keys.push((letter, keys.is_empty() and @holds_first_letter)) }
  for i, extra in @extras[..@length] {
    keys.insert(@place + i, (Char("1357"[i]), extra.is_held))
    if extra.correction is some(label) { corrections[@place + i] = label }
  }

  var presses = List<Press>()
  for at, (letter, is_held) in keys {
    presses.push(
      if is_held { long_press(letter, at * 2000, [500]) } else { tap(letter, at * 2000) }
    )
  }

  json.encode(Kept { turn, kept_at: Clock.now(), passage: :garden, presses, corrections })
}

// One or two digits are taken for slips, and more are taken as deliberate.
fn Padded.is_guessed_at(self) -> Bool {
  @length >= 3 and @extras[..@length].any(extra => extra.correction is none)
}

test "whatever was added and corrected, just the recordings that were guessed at are named" (
  recordings: FewPadded,
) {
  set_time_limit(5m)
  tab = open_tab("/")
  for i, padded in recordings { tab.store(:unsent, "kept/{i}", padded.stored(i)) }
  for step in ["3. Compare", "4. Set up"] {
    choose(tab, step)
    said = warning(tab)
    expect said.ends_with(caution) == recordings.any(padded => padded.is_guessed_at())
    for i, padded in recordings {
      expect said.contains("recording {i + 1}") == (recordings.size > 1 and padded.is_guessed_at())
    }
  }
}

test "several doubtful recordings are listed, and agreeing with the guesses clears one" {
  tab = open_tab("/")
  for i, correction in [none, some(Label.meant), none, none] {
    extras = [Extra { is_held: i == 2, correction }; 4]
    padded = Padded { place: 8, length: 3, extras, holds_first_letter: false }
    tab.store(:unsent, "kept/{i}", padded.stored(i))
  }

  choose(tab, "3. Compare")
  expect warning(tab) == "In recording 1, recording 3 and recording 4, some {caution}"
}
