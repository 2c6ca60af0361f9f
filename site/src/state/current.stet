// The current typing, which is in this tab alone until it's kept.
import ../rules/label { Label }
import ../rules/passages { Passage }
import ../rules/press { letters_of }
import ../rules/recorder { Recorder }
import ../rules/sample { Sample }
import ./clock
import ./keys
import ./saving
import ./shelf

// This is many times any passage. Without it, a stuck key would make the page slower and slower.
const most_letters = 1500

// Beside kept recordings, fewer than this may be stray presses, which mustn't sway the advice.
pub const fewest_presses = 5

// Only a recording is listed, advised on or offered for keeping.
pub type Standing = empty | too_short | recording

// This is none until a sentence is picked or begun.
pub var settled_passage = saving.on_opening.settled_passage()
pub var recorder = Recorder(presses: saving.on_opening.presses, resumed: saving.on_opening.resumed)
pub var corrections = saving.on_opening.corrections_to_typing()
pub var tried_to_erase = false

pub live passage = @settled_passage else shelf.next_passage
pub live sample = Sample(@passage.text, @recorder.presses, @corrections)
pub live is_box_full = letters_of(@recorder.presses).size >= most_letters

pub live standing: Standing = if @recorder.presses.is_empty() {
  :empty
} else if @recorder.presses_made() < fewest_presses and not shelf.kept.is_empty() {
  :too_short
} else {
  :recording
}

pub fn key_down(event: KeyEvent) {
  if event.key is "Backspace" | "Delete" { @tried_to_erase = true }
  if keys.is_part_of_typing(@recorder, event) { event.prevent_default() }
  if not @is_box_full { keys.record_down(edit @recorder, event) }
  if @standing != :empty { @settled_passage = @passage }
}

pub fn key_up(event: KeyEvent) { keys.record_up(edit @recorder, event) }

pub fn release_keys() { @recorder.release_all(clock.now()) }

pub fn relabel(at: Size, label: Label) { @corrections[at] = label }

// It stays on its sentence.
pub fn erase() {
  @recorder = Recorder()
  @corrections = Map()
  @tried_to_erase = false
}

// With none, it's on the sentence after the last kept recording's.
pub fn set_passage(passage: Passage?) { @settled_passage = passage }

// A key that's let go in another window, or during a reload, is never reported.
task release_on_leaving {
  loop {
    await Window.wait_for(["blur", "pagehide"])
    release_keys()
  }
}
