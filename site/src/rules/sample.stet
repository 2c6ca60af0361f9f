// A recording that has been lined up with its passage and labeled.
import ./align { align }
import ./filter { Stroke }
import ./label { Label, guess_labels, is_intended }
import ./positions { positions_in }
import ./press { Press, chars_of, text_of }

// This is longer than any word of a passage. Without it, a stuck key that's labeled as meant could
// have each of its letters drawn among a thousand others.
const most_around = 20

pub type Sample {
  pub readonly passage: List<Char>,
  pub readonly presses: List<Press>,
  pub readonly places: List<Size?>,
  pub readonly labels: List<Label>,
  // Whether typing that isn't in the passage is only guessed to have been wanted.
  pub readonly is_doubtful: Bool,
}
  claim @places.size == @presses.size and @labels.size == @presses.size

// `corrections` has the labels that the person chose, by the position of the press.
pub fn Sample.new(text: Str, presses: [Press], corrections: Map<Size, Label> = Map()) -> Sample {
  claim result.presses == presses

  // The person's word always wins over the page's guess.
  claim every at, label in corrections {
    if at < presses.size { result.labels[at] == label }
  }

  claim result.is_doubtful == any at in 0..presses.size {
    result.places[at] is none and not corrections.has(at) and result.labels[at] is :meant | :held
  }

  // Without a doubt, a press only counts as wanted if it's in the passage, or the person said so.
  claim every at in 0..presses.size {
    if not result.is_doubtful and is_intended(result.labels[at], 0) {
      result.places[at] is not none or corrections.has(at)
    }
  }

  passage = chars_of(text)
  places = align(passage, presses)
  guesses = guess_labels(passage, presses, places)
  labels = List.filled_by(presses.size, at => corrections.get(at) else guesses[at])
  is_doubtful =
    positions_in(presses).any(at => is_in_doubt(places[at], guesses[at], corrections.get(at)))
  Sample { passage, presses, places, labels, is_doubtful }
}

// Whether only a guess says that a press was wanted, and neither the passage nor the person does.
fn is_in_doubt(place: Size?, guess: Label, correction: Label?) -> Bool {
  place is none and correction is none and guess is :meant | :held
}

pub fn Sample.intends(self, stroke: Stroke) -> Bool {
  // Just these were wanted: all of a meant press, two letters of a double, and one of a held press.
  spec label = @labels.get(stroke.at)
  claim result
    == (label == some(Label.meant)
      or (label == some(Label.double) and stroke.nth <= 1)
      or (label == some(Label.held) and stroke.nth == 0))

  @labels.get(stroke.at) is some(label) and is_intended(label, stroke.nth)
}

// How many of the passage's letters the typing has got past.
pub fn Sample.reached(self) -> Size {
  @places.filter_map(place => place).last().map(place => place + 1) else 0
}

// The positions of the presses, word by word. Each word ends with its intended space.
pub fn Sample.words(self) -> List<List<Size>> {
  // Every press is there once, so each can be corrected, and has a word to be shown in.
  claim result.flat_map(it => it).map(at => Int(at)) == range_list(0, @presses.size)

  var words = List<List<Size>>(), word = List<Size>()
  for at, press in @presses {
    invariant (words.flat_map(it => it) + word).map(it => Int(it)) == range_list(0, at)

    word.push(at)
    is_word_end = press.letter == ' ' and is_intended(@labels[at], 0)
    if is_word_end or at == @presses.size - 1 { words.push(replace(edit word, [])) }
  }

  words
}

// The positions of the presses that have any label but "meant".
pub fn Sample.flagged(self) -> List<Size> {
  positions_in(@labels).filter(at => @labels[at] != :meant)
}

// The intended letters on each side of a stroke, as far as the ends of its word.
pub fn Sample.word_around(self, stroke: Stroke) -> (Text, Text) {
  word = @words().first_where(it => it.has(stroke.at)) else panic("every press is in a word")
  var before = List<Char>(), after = List<Char>()
  for at in word {
    for nth, letter in @presses[at].letters() {
      if not is_intended(@labels[at], nth) { continue }
      if (at, nth) < (stroke.at, stroke.nth) { before.push(letter) }
      if (at, nth) > (stroke.at, stroke.nth) { after.push(letter) }
    }
  }

  (
    text_of(before[max(0, before.size - most_around)..]),
    text_of(after[..min(after.size, most_around)]),
  )
}

// With less than half of the passage, there are too few double letters to learn from.
pub fn Sample.is_thin(self) -> Bool {
  @places.count(place => place is not none) * 2 < @passage.size
}
