// The recordings that the person is working on.
import json { Json }
import ../rules/example
import ../rules/label { Label }
import ../rules/passages { Passage }
import ../rules/press { letters_of }
import ../rules/recorder { Recorder }
import ../rules/sample { Sample }
import ./clock
import ./keys
import ./preferences
import ./saving
import ./shelf { Refusal }

// This is many times any passage. Without it, a stuck key would make the page slower and slower.
const most_letters = 1500

// Beside kept recordings, fewer than this may be stray presses, which mustn't sway the advice.
pub const fewest_presses = 5

pub table Step | title: Str {
  typing       | "Type"
  checking     | "Check"
  comparing    | "Compare"
  setting_up   | "Set up"
}

pub Step is Json

pub var step = saving.on_opening.step

pub var settled: Passage? = if saving.on_opening.is_passage_settled {
  saving.on_opening.passage
} else {
  none
}

pub var recorder = Recorder(presses: saving.on_opening.presses, resumed: saving.on_opening.resumed)
pub var corrections = saving.on_opening.corrections
pub var is_example = saving.on_opening.is_example
pub var chosen_id = saving.on_opening.chosen_id
pub var tried_to_erase = false

pub live passage = @settled else shelf.next_passage

// The current typing, or the example.
pub live sample = if @is_example {
  Sample(example.passage.text, example.presses, @corrections)
} else {
  Sample(@passage.text, @recorder.presses, @corrections)
}

// `kept_at` is none for the current typing and the example.
pub data Recording { key id: Text, title: Text, kept_at: Moment? = none, sample: Sample }

// Type reads these two and never `recordings`, so that a key does no work on the kept ones.
pub live kept = List.filled_by(shelf.kept.size, i => {
  (id, it) = shelf.kept[i]
  labeled = Sample(it.passage.text, it.presses, it.corrections)
  Recording { id, title: "Recording {i + 1}", kept_at: it.kept_at, sample: labeled }
})

pub live current = Recording {
  id: "current",
  title: "Recording {shelf.kept.size + 1}",
  sample: @sample,
}

pub live recordings: List<Recording> = if @is_example {
  [Recording { id: "example", title: "The example", sample: @sample }]
} else if @can_keep {
  @kept + [@current]
} else {
  @kept
}

// The one that's being corrected or replayed.
pub live chosen = @recordings.first_where(it => @chosen_id == it.id) else @recordings.last()

pub live has_recordings = @is_example or @can_keep or not shelf.kept.is_empty()
live has_typing = not @is_example and not @recorder.presses.is_empty()

pub live is_too_short =
  @has_typing and not shelf.kept.is_empty() and @recorder.strikes() < fewest_presses

// Whether the current typing is a recording.
pub live can_keep = @has_typing and not @is_too_short
pub live is_full = letters_of(@recorder.presses).size >= most_letters

pub fn show(next: Step) {
  @recorder.release_all(clock.now())
  @step = next
  if next == :typing and @is_example {
    @is_example = false
    @corrections = Map()
  }

  // After Type comes the last recording, which then stays chosen even if another tab keeps one.
  @chosen_id = if next == :typing { none } else { @chosen?.id }
}

// Shows a step, and takes the reader to the top of it.
pub fn go_to(next: Step) {
  show(next)
  Window.focus(if next == :typing { "typed" } else { "heading" })
  Window.scroll("html", 0, 0)
}

// Left on a button, the focus would make the next space press it again.
pub fn resume_typing() {
  if @step == :typing { Window.focus("typed") }
}

// This is only offered while nothing has been typed, so there are no corrections to mix up.
pub fn show_example() {
  @is_example = true
  go_to(:checking)
}

pub fn choose(id: Str) { @chosen_id = id }

// Returns false if the correction to a kept recording couldn't be stored.
pub fn relabel(recording: Recording, at: Size, label: Label) -> Bool {
  if recording.kept_at is not none { return shelf.relabel(recording.id, at, label) }
  @corrections[at] = label
  true
}

pub fn key_down(event: KeyEvent) {
  if event.key is "Backspace" | "Delete" { @tried_to_erase = true }
  if keys.is_part_of_typing(@recorder, event) { event.prevent_default() }
  if not @is_full { keys.record_down(edit @recorder, event) }
  if @has_typing { @settled = @passage }
}

pub fn key_up(event: KeyEvent) { keys.record_up(edit @recorder, event) }

pub fn start_over() {
  claim Storage.set never called

  @recorder = Recorder()
  @corrections = Map()
  @tried_to_erase = false
  go_to(:typing)
}

pub fn change_passage() {
  start_over()
  @settled = @passage.next()
}

// If it's refused, it stays as the current typing.
pub fn keep() -> Refusal? {
  claim before start_over() { shelf.keep returned none }

  refusal = shelf.keep(@passage, @recorder.presses_at(clock.now()), @corrections)
  if refusal is none {
    start_over()
    @settled = none
  }

  refusal
}

pub fn forget_everything() {
  shelf.remove_all()
  preferences.forget()
  start_over()
  @settled = none
}

// The last recording may be removed on any step, or in another tab.
task leave_empty_step {
  run while @step != :typing and not @has_recordings

  go_to(:typing)
}

// A key that's let go in another window, or during a reload, is never reported.
task release_on_leaving {
  loop {
    await Window.wait_for(["blur", "pagehide"])
    @recorder.release_all(clock.now())
  }
}
