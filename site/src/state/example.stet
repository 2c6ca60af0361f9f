// Whether the made-up recording is standing in for the person's own, and any corrections to it.
import ../rules/example { passage, presses }
import ../rules/label { Label }
import ../rules/sample { Sample }
import ./saving

pub var is_open = saving.on_opening.is_example
pub var corrections = saving.on_opening.corrections_to_example()
pub live sample = Sample(passage.text, presses, @corrections)

pub fn open() { @is_open = true }

pub fn relabel(at: Size, label: Label) { @corrections[at] = label }

pub fn close() {
  @is_open = false
  @corrections = Map()
}
