// How the page speaks of keys, labels, settings and recordings.
import locale
import ../rules/filter { Filter }
import ../rules/label { Label }
import ../rules/press { Ms }
import ../state/list { Recording }

pub table label_title(label: Label) -> Str {
  :meant  => "Meant"
  :double => "Held for a double"
  :bounce => "Bounce"
  :brush  => "Brushed neighbor"
  :held   => "Held too long"
  :slip   => "Other slip"
}

pub table label_meaning(label: Label) -> Str {
  :meant  => "I wanted this"
  :double => "I wanted it just twice"
  :bounce => "My finger struck it again"
  :brush  => "I clipped it in passing"
  :held   => "I wanted it just once"
  :slip   => "I didn’t want this"
}

// A letter as it's drawn on a key.
pub fn glyph(letter: Char) -> Text {
  if letter == ' ' { "␣" } else { "{letter}" }
}

// A letter as it's named in a sentence.
pub fn letter_name(letter: Char) -> Text {
  if letter == ' ' { "space" } else { "“{letter}”" }
}

pub fn setting(time_ms: Ms) -> Text {
  if time_ms == 0 { "Off" } else { "{time_ms} ms" }
}

pub fn describe(filter: Filter) -> Text {
  (hold, delay) = (setting(filter.hold_ms).lower_ascii(), setting(filter.delay_ms).lower_ascii())
  held = if filter.stops_repeats { ", held keys type once" } else { "" }
  "Hold {hold}, delay {delay}{held}"
}

pub fn when_typed(recording: Recording) -> Text {
  if recording.source is :kept(at) {
    "Kept {locale.date_time(at)}"
  } else {
    "Current typing, not kept"
  }
}

pub fn fixes_instead_of(fixes: Int, unfiltered: Int) -> Text {
  left = if fixes == 0 { "nothing" } else { fixes.with_noun("letter", "letters") }
  before = if unfiltered == 0 { "none" } else { "{unfiltered}" }
  "{left} to fix, instead of {before}"
}
