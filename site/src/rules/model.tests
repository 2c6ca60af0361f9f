// Generated recordings, and a slow, plain filter that's written from README.md alone.
import ./filter { Filter }
import ./label { Label }
import ./press { Ms, Press, Repeat }

// Times come in steps of 50 ms, so that they often land exactly on a setting.
const tick_ms = 50

pub type Ticks = u8 where it <= 7
pub type Key = a | s | d
pub type Repeats = u8 where it <= 3

// A press that starts `wait` after the one before it started, so the two may overlap.
pub data Touch {
  finger: Key,
  is_capital: Bool,
  wait: Ticks,
  hold: Ticks,
  repeats: Repeats,
  label: Label,
}

pub type Touches = List<Touch> where 1 <= it.size <= 12

pub data Settings { hold: Ticks, delay: Ticks, stops_repeats: Bool }

pub fn Settings.filter(self) -> Filter {
  Filter { hold_ms: in_ms(@hold), delay_ms: in_ms(@delay), stops_repeats: @stops_repeats }
}

fn in_ms(ticks: u8) -> Ms { Int(ticks) * tick_ms }

pub fn presses_of(touches: [Touch]) -> List<Press> {
  var presses = List<Press>(), now = 0
  for touch in touches {
    now += in_ms(touch.wait)
    small = Char(touch.finger.name[0])

    // Shift is let go before any repeat.
    repeats =
      List.filled_by(touch.repeats, i => Repeat { letter: small, after_ms: (i + 1) * tick_ms })
    presses.push(Press {
      code: "Key{small.upper_ascii()}",
      letter: if touch.is_capital { small.upper_ascii() } else { small },
      down_ms: now,
      hold_ms: in_ms(touch.hold + touch.repeats),
      repeats,
    })
  }

  presses
}

pub data Sent { at: Int, letter: Char, nth: Int, gets_through: Bool }

// Every letter that the keys sent, in order.
pub fn send(presses: [Press], filter: Filter) -> List<Sent> {
  var sent = List<Sent>(), wakes_at = Map<Text, Int>()
  for at, press in presses {
    up_ms = press.down_ms + press.hold_ms
    is_asleep = filter.delay_ms > 0 and press.down_ms < (wakes_at.get(press.code) else 0)
    wakes_at[press.code] = up_ms + filter.delay_ms

    // The key only starts typing once it has been down for the minimum hold.
    start_ms = press.down_ms + filter.hold_ms
    counts = not is_asleep and start_ms <= up_ms
    sent.push(Sent { at, letter: press.letter, nth: 0, gets_through: counts })
    for i, repeat in press.repeats {
      gets_through = counts and not filter.stops_repeats and start_ms + repeat.after_ms <= up_ms
      sent.push(Sent { at, letter: repeat.letter, nth: i + 1, gets_through })
    }
  }

  sent
}

pub fn labels_of(touches: [Touch]) -> Map<Size, Label> {
  var labels = Map<Size, Label>()
  for at, touch in touches { labels[at] = touch.label }
  labels
}

pub fn was_meant(touches: [Touch], sent: Sent) -> Bool {
  match touches[sent.at].label {
    :meant => true
    :double => sent.nth < 2
    :held => sent.nth < 1
    :bounce | :brush | :slip => false
  }
}

// The meant letters that don't get through.
pub fn lost(touches: [Touch], filter: Filter) -> List<Sent> {
  send(presses_of(touches), filter).filter(it => was_meant(touches, it) and not it.gets_through)
}

// The fewest letters to delete or type, to turn one text into the other.
fn edits(from: [Char], to: [Char]) -> Int {
  var costs = List.filled_by(from.size + 1, i => List.filled_by(to.size + 1, j => i + j))
  for i, a in from {
    for j, b in to {
      costs[i + 1][j + 1] = if a == b {
        costs[i][j]
      } else {
        1 + min(costs[i][j + 1], costs[i + 1][j])
      }
    }
  }

  costs[from.size][to.size]
}

pub data Marks { fixes: Int, to_retype: Int, meant: Int }

pub fn mark(touches: [Touch], filter: Filter) -> Marks {
  sent = send(presses_of(touches), filter)
  shown = sent.filter(it => it.gets_through).map(it => it.letter)
  meant = sent.filter(it => was_meant(touches, it)).map(it => it.letter)
  fixes = edits(shown, meant)
  Marks { fixes, to_retype: (fixes + meant.size - shown.size) / 2, meant: meant.size }
}

// The advice for several days' typing, and whether to say that no setting suits them all.
pub fn advise(
  days: [List<Touch>],
  filters: [Filter],
  favors_newest: Bool = false,
) -> (Filter, Bool) {
  off = Filter {}
  if days.all(day => mark(day, off).meant == 0) { return (off, false) }
  lowering =
    filters.filter(filter => days.sum(day => mark(day, filter).fixes - mark(day, off).fixes) < 0)
  qualifying = lowering.filter(filter => days.all(day => {
    marks = mark(day, filter)
    marks.fixes <= mark(day, off).fixes and 5 * marks.to_retype <= marks.meant
  }))

  best = qualifying.min_by(
    filter => (
      if favors_newest { mark(days[days.size - 1], filter).fixes } else { 0 },
      days.sum(day => mark(day, filter).fixes),
      days.sum(day => lost(day, filter).size),
      filter.stops_repeats,
      filter.hold_ms,
      filter.delay_ms,
    )
  )

  (best else off, best is none and days.size > 1 and not lowering.is_empty())
}
