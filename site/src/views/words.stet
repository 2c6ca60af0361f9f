// How the page speaks of keys, labels and settings.
import ../rules/label { Label }

pub table label_title(label: Label) -> Str {
  :meant  => "Meant"
  :bounce => "Bounce"
  :brush  => "Brushed neighbor"
  :held   => "Held too long"
  :slip   => "Other slip"
}

pub table label_meaning(label: Label) -> Str {
  :meant  => "I wanted this"
  :bounce => "My finger struck it again"
  :brush  => "I clipped it in passing"
  :held   => "I wanted it just once"
  :slip   => "I didn’t want this"
}

// A letter as it's drawn on a key.
pub fn glyph(letter: Char) -> Text {
  if letter == ' ' { "␣" } else { "{letter}" }
}

// A letter as it's named in a sentence.
pub fn letter_name(letter: Char) -> Text {
  if letter == ' ' { "space" } else { "“{letter}”" }
}
