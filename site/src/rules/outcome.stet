// What one filter would have left a person to fix.
import ./common { count_in_common, most_in_common }
import ./filter { Filter, Stroke, no_filter, output, replay }
import ./press { typed }
import ./sample { Sample }

pub type Fate = kept | removed | left_in | swallowed

pub fn fate_of(sample: Sample, stroke: Stroke) -> Fate {
  claim (result is :kept | :swallowed) == sample.intends(stroke)
  claim (result is :kept | :left_in) == stroke.passes()

  match (sample.intends(stroke), stroke.passes()) {
    (true, true) => :kept
    (true, false) => :swallowed
    (false, true) => :left_in
    (false, false) => :removed
  }
}

pub type Outcome {
  pub readonly filter: Filter,
  pub readonly strokes: List<Stroke>,
  // The intended letters that the filter blocks.
  pub readonly swallowed: List<Stroke>,
  // How many letters of the intended text are on the screen.
  pub readonly right: Int,
  pub readonly to_delete: Int,
  pub readonly to_retype: Int,
  // How many letters there are to fix with no filter, which is one for each stray.
  pub readonly unfiltered: Int,
}
  claim @right >= 0 and @to_retype >= 0

pub fn Outcome.fixes(self) -> Int { @to_delete + @to_retype }

pub fn Outcome.is_worse(self) -> Bool { @fixes() > @unfiltered }

// A letter has to be retyped through the same filter, so one that loses over a fifth is no use.
pub fn Outcome.loses_too_many(self) -> Bool { @right < 4 * @to_retype }

pub fn Outcome.rules_out(self) -> Bool { @is_worse() or @loses_too_many() }

// The fixes are counted on the text, and not on the labels. If a letter is swallowed and its bounce
// gets through, the text is right and there's nothing to fix, though the letter is still listed.
pub fn Outcome.new(sample: Sample, filter: Filter) -> Outcome {
  claim result.filter == filter and result.strokes == replay(sample.presses, filter)
  claim if filter == no_filter { output(result.strokes) == typed(sample.presses) }
  claim if filter == no_filter { result.swallowed.is_empty() }

  // Every intended letter either reaches the screen or is listed as swallowed.
  claim result.swallowed == result.strokes.filter(it => sample.intends(it) and not it.passes())

  // The fixes are the fewest that turn what reaches the screen into what was meant.
  claim result.fixes() == distance(output(result.strokes), meant(sample, result.strokes))
  claim result.to_delete - result.to_retype
    == output(result.strokes).size - meant(sample, result.strokes).size

  // Each intended letter is either on the screen or has to be retyped.
  claim result.right + result.to_retype == result.strokes.count(it => sample.intends(it))
  claim result.right <= output(result.strokes).size

  claim result.unfiltered == result.strokes.size - result.strokes.count(it => sample.intends(it))

  // Nobody has to retype more letters than they were warned of.
  claim 0 <= result.to_retype <= result.swallowed.size

  strokes = replay(sample.presses, filter)
  (shown, wanted) = (output(strokes), meant(sample, strokes))
  right = count_in_common(shown, wanted)
  swallowed = strokes.filter(it => sample.intends(it) and not it.passes())
  proof kept_letters_pair_off(sample, strokes)
  Outcome {
    filter,
    strokes,
    swallowed,
    right,
    to_delete: shown.size - right,
    to_retype: wanted.size - right,
    unfiltered: strokes.size - wanted.size,
  }
}

fn meant(sample: Sample, strokes: [Stroke]) -> List<Char> {
  // What was meant depends on the labels alone, and not on what the filter blocks.
  claim result == strokes.filter(it => sample.intends(it)).map(it => it.letter)

  strokes.filter(stroke => sample.intends(stroke)).map(stroke => stroke.letter)
}

spec fn distance(a: [Char], b: [Char]) -> Int { a.size + b.size - 2 * most_in_common(a, b) }

// Each intended letter that gets through is in both texts.
proof fn kept_letters_pair_off(sample: Sample, strokes: [Stroke]) {
  spec shown = strokes.filter(it => it.passes()).map(it => it.letter)
  spec wanted = strokes.filter(it => sample.intends(it)).map(it => it.letter)
  spec swallowed = strokes.filter(it => sample.intends(it) and not it.passes())
  claim most_in_common(shown, wanted) >= wanted.size - swallowed.size

  if strokes.size > 0 { kept_letters_pair_off(sample, strokes[..strokes.size - 1]) }
}

// Whichever filter an outcome is for, its `unfiltered` is what no filter would leave to fix.
pub proof fn knows_unfiltered(sample: Sample, filter: Filter) {
  claim Outcome(sample, filter).unfiltered == Outcome(sample, no_filter).fixes()

  as_many_are_meant(sample, replay(sample.presses, filter), replay(sample.presses, no_filter))
}

proof fn as_many_are_meant(sample: Sample, a: [Stroke], b: [Stroke]) {
  require a.map(it => (Int(it.at), Int(it.nth))) == b.map(it => (Int(it.at), Int(it.nth)))
  claim a.count(it => sample.intends(it)) == b.count(it => sample.intends(it))

  if a.size > 0 { as_many_are_meant(sample, a[..a.size - 1], b[..b.size - 1]) }
}
