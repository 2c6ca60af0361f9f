import ./keyboard { code_of }
import ./press { Ms, Press, Repeat }

pub fn tap(letter: Char, down_ms: Ms, hold_ms: Ms = 100) -> Press {
  Press { code: code_of(letter), letter, down_ms, hold_ms }
}

// A key that's down for 600 ms, and repeats at each of these times.
pub fn long_press(letter: Char, down_ms: Ms, times: [Ms]) -> Press {
  Press {
    ..tap(letter, down_ms, hold_ms: 600),
    repeats: times.map(after_ms => Repeat { letter, after_ms }),
  }
}
