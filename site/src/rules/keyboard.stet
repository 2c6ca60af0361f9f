// Where the keys are. Browsers name a physical key for its place on a US keyboard, so this holds
// whichever letters are printed on it.

// Positions across the keyboard are in quarters of a key, which is how its rows are staggered.
const key_width = 4

data Row { letters: Text, indent: Int }
data Place { row: Int, left: Int, right: Int }

const rows: List<Row> = [
  Row { letters: "`1234567890-=", indent: 0 },
  Row { letters: `qwertyuiop[]\`, indent: 6 },
  Row { letters: "asdfghjkl;'", indent: 7 },
  Row { letters: "zxcvbnm,./", indent: 9 },
]

const places = lay_out()

fn lay_out() -> Map<Text, Place> {
  var found = Map<Text, Place>()
  for number, row in rows {
    for column, letter in row.letters.bytes {
      left = row.indent + column * key_width
      found[code_of(Char(letter))] = Place { row: number, left, right: left + key_width }
    }
  }

  found["Space"] = Place { row: rows.size, left: 15, right: 40 }
  found
}

// The key that types a letter on a US keyboard.
pub fn code_of(letter: Char) -> Text {
  match letter {
    ' ' => "Space"
    '`' => "Backquote"
    '-' => "Minus"
    '=' => "Equal"
    '[' => "BracketLeft"
    ']' => "BracketRight"
    '\\' => "Backslash"
    ';' => "Semicolon"
    '\'' => "Quote"
    ',' => "Comma"
    '.' => "Period"
    '/' => "Slash"
    '0'..='9' => "Digit{letter}"
    else => "Key{letter.upper_ascii()}"
  }
}

// Whether two different keys share an edge.
pub fn are_neighbors(code: Str, other: Str) -> Bool {
  a = places.get(code) else return false
  b = places.get(other) else return false
  code != other and (a.row - b.row).abs() <= 1 and a.left <= b.right and b.left <= a.right
}
