// Makes up a recording from a line of text, for the page's example and for tests.
//
//     a+    the a bounces
//     a[s]  the s is brushed while the a is down
//     a*    the a is held until it has repeated four times
//     a'    the a is touched very lightly
import random { Rng }
import ./keyboard { code_of }
import ./press { Ms, Press, Repeat }

const repeat_times_ms: List<Ms> = [500, 540, 580, 620]

pub fn perform(script: Str) -> List<Press> {
  var presses = List<Press>(), rng = random.new(1), is_brushing = false
  for sign in script.chars {
    end = presses.map(press => press.up_ms()).max() else 0
    match sign {
      '[' | ']' => is_brushing = sign == '['
      '*' => hold_down(edit presses[presses.size - 1])
      '\'' => lighten(edit presses[presses.size - 1])
      '+' => {
        letter = presses[presses.size - 1].letter
        presses.push(strike(letter, end + rng.between(25, 95), rng.between(55, 110)))
      }
      _ if is_brushing => presses.push(strike(sign, end - rng.between(20, 35), rng.between(15, 45)))
      else => presses.push(strike(sign, end + rng.between(170, 420), rng.between(85, 190)))
    }
  }

  presses
}

fn strike(letter: Char, down_ms: Ms, hold_ms: Ms) -> Press {
  Press { code: code_of(letter), letter, down_ms, hold_ms }
}

fn lighten(edit press: Press) { press = strike(press.letter, press.down_ms, 36) }

fn hold_down(edit press: Press) {
  repeats = repeat_times_ms.map(after_ms => Repeat { letter: press.letter, after_ms })
  press = Press { ..press, hold_ms: 650, repeats }
}
