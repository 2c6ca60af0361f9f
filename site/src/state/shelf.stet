// The recordings that the person has kept. Each is stored under a key of its own, so that no tab
// writes over another's, and in the area that outlasts even a crash of the browser.
import json { Json }
import page
import storage
import ../rules/label { Label }
import ../rules/passages { Passage }
import ../rules/press { Press }

pub const most_kept = 6
const prefix = "kept/"

pub data Kept {
  // This gives the order, since the computer's clock may have been set back.
  turn: Int,
  kept_at: Moment,
  passage: Passage,
  presses: List<Press>,
  corrections: Map<Size, Label>,
} where not presses.is_empty()

pub Kept is Json { is_saved = true }

pub type Refusal = too_many | not_stored

// Each with its key, from the oldest.
pub var kept = read_all()

live other_tabs = storage.watch(prefix, on.outside_change: @kept = read_all())

pub live is_full = @kept.size >= most_kept
pub live next_passage = @kept.last().map(((_, last)) => last.passage.next()) else Passage.garden

pub fn keep(passage: Passage, presses: [Press], corrections: Map<Size, Label>) -> Refusal? {
  // A recording is only said to be kept if the browser stored it, and none is erased to make room.
  claim if result is none { Storage.set returned true }
  claim before Storage.set(_, _, text) { text is not none }

  // A tab that was asleep may not have heard what the others kept.
  @kept = read_all()
  if @is_full { return :too_many }
  turn = @kept.last().map(((_, last)) => last.turn + 1) else 1
  recording = Kept { turn, kept_at: Clock.now(), passage, presses, corrections }
  if write(prefix + page.uuid(), recording) { none } else { :not_stored }
}

// Returns false if the browser won't store the correction, or another tab has removed the
// recording.
pub fn relabel(key: Str, at: Size, label: Label) -> Bool {
  claim before Storage.set(_, written, text) { written == key and text is not none }

  @kept = read_all()
  var recording = read(key) else return false
  recording.corrections[at] = label
  write(key, recording)
}

pub fn remove(key: Str) {
  claim before Storage.set(_, erased, _) { erased == key }

  // If the browser refuses, the recording is still listed.
  _ = Storage.set(:unsent, key, none)
  @kept = read_all()
}

// This takes any that are damaged too.
pub fn remove_all() {
  for key in keys() { remove(key) }
  @kept = read_all()
}

fn write(key: Str, recording: Kept) -> Bool {
  is_stored = Storage.set(:unsent, key, json.encode(recording))
  @kept = read_all()
  is_stored
}

fn read(key: Str) -> Kept? { json.try_decode<Kept>(try Storage.get(:unsent, key)) }

fn read_all() -> List<(Text, Kept)> {
  keys().filter_map(key => (key, try read(key))).sorted_by(((_, it)) => (it.turn, it.kept_at))
}

fn keys() -> List<Text> { Storage.keys(:unsent).filter(key => key.starts_with(prefix)) }
