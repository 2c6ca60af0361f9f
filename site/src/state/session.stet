// The recording that the person is working on.
import ../rules/passages { Passage }
import ../rules/recorder { Recorder }
import ../rules/sample { Sample }
import ./keys

pub var passage = Passage.garden
var recorder = Recorder()
pub var tried_to_erase = false

pub live sample = Sample(@passage.text, @recorder.presses)

pub fn key_down(event: KeyEvent) {
  if event.key is "Backspace" | "Delete" { @tried_to_erase = true }
  keys.record_down(edit @recorder, event)
}

pub fn key_up(event: KeyEvent) { keys.record_up(edit @recorder, event) }

pub fn start_over() {
  @recorder = Recorder()
  @tried_to_erase = false
}

pub fn change_passage() {
  start_over()
  @passage = @passage.next()
}

// A key that's let go in another window is never reported.
task release_on_blur {
  loop {
    await Window.wait_for(["blur"])
    @recorder.release_all(keys.now())
  }
}
