// Which step the person is on, and whatever concerns several of the other modules at once.
import ./clock
import ./current
import ./example
import ./list
import ./preferences
import ./saving { Saved }
import ./shelf { Refusal }
import ./steps { Step }

pub var step = saving.on_opening.step

pub fn show(next: Step) {
  current.release_keys()
  @step = next
  if next == :typing { example.close() }

  // After Type comes the last recording, which then stays on show even if another tab keeps one.
  list.show(if next == :typing { none } else { list.shown?.id })
}

// Shows a step, and takes the reader to the top of it.
pub fn go_to(next: Step) {
  show(next)
  Window.focus(if next == :typing { "typed" } else { "heading" })
  Window.scroll("html", 0, 0)
}

// Left on a button, the focus would make the next space press it again.
pub fn resume_typing() {
  if @step == :typing { Window.focus("typed") }
}

pub fn show_example() {
  example.open()
  go_to(:checking)
}

pub fn start_over() {
  claim Storage.set never called

  current.erase()
  go_to(:typing)
}

pub fn change_passage() {
  start_over()
  current.set_passage(current.passage.next())
}

// If it's refused, it stays as the current typing.
pub fn keep() -> Refusal? {
  claim before start_over() { shelf.keep returned none }

  presses = current.recorder.presses_at(clock.now())
  refusal = shelf.keep(current.passage, presses, current.corrections)
  if refusal is none {
    start_over()
    current.set_passage(none)
  }

  refusal
}

pub fn forget_everything() {
  shelf.remove_all()
  preferences.forget()
  start_over()
  current.set_passage(none)
}

// The last recording may be removed on any step, or in another tab.
task leave_empty_step {
  run while @step != :typing and list.is_empty

  go_to(:typing)
}

live work = Saved {
  step: @step,
  passage: current.passage,
  is_passage_settled: current.settled_passage is not none,
  presses: current.recorder.presses,
  resumed: current.recorder.resumed,
  corrections: if example.is_open { example.corrections } else { current.corrections },
  is_example: example.is_open,
  shown_id: list.shown_id,
}

task save {
  restart on @work

  saving.store(@work)
}
