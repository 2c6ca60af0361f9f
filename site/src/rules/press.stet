// A press is one trip of one key, down and up again.
import json { Json }

pub type Ms = Int where it >= 0

// A letter that the computer added because the key stayed down. It can differ from the press's own
// letter, since Shift may have been let go meanwhile.
pub data Repeat is Json { letter: Char, after_ms: Ms }

// `code` names the physical key, such as "KeyA", whatever the keyboard's layout.
pub data Press is Json {
  code: Text,
  letter: Char,
  down_ms: Ms,
  hold_ms: Ms,
  repeats: List<Repeat> = [],
} where every repeat in repeats { repeat.after_ms <= hold_ms }

pub fn Press.up_ms(self) -> Ms { @down_ms + @hold_ms }

pub fn Press.letters(self) -> List<Char> { [@letter] + @repeats.map(repeat => repeat.letter) }

// What was typed, as the claims define it.
pub spec fn typed(presses: [Press]) -> [Char] {
  presses.flat_map(press => [press.letter] + press.repeats.map(repeat => repeat.letter))
}

pub fn letters_of(presses: [Press]) -> List<Char> {
  claim result == typed(presses)

  presses.flat_map(press => press.letters())
}

// How long a press's key had been up before it, or none if that key hadn't been used yet.
pub fn gap_before(presses: [Press], at: Size) -> Ms? {
  require at < presses.size
  spec code = presses[at].code
  claim (result is none) == every i in 0..at { presses[i].code != code }

  // It runs from the latest release of that physical key, whichever letters the two presses typed.
  claim every i in 0..at {
    if presses[i].code == code and every j in i + 1..at { presses[j].code != code } {
      result == some(max(0, presses[at].down_ms - presses[i].down_ms - presses[i].hold_ms))
    }
  }

  earlier = try presses[..at].last_where(other => other.code == presses[at].code)
  max(0, presses[at].down_ms - earlier.up_ms())
}

pub fn text_of(letters: [Char]) -> Text {
  claim utf8_chars(result) == letters.map(letter => Int(letter))

  var text = ""
  for letter in letters { text.push_char(letter) }
  text
}

pub fn chars_of(text: Str) -> List<Char> {
  claim result.map(letter => Int(letter)) == utf8_chars(text)

  var letters = List<Char>()
  for letter in text.chars { letters.push(letter) }
  letters
}
