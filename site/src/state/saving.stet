// Each tab saves its own work, which outlasts a reload and goes when the tab is closed.
import json { Json }
import storage
import ../rules/computers { Computer }
import ../rules/label { Label }
import ../rules/passages { Passage }
import ../rules/press { Press }
import ./preferences
import ./session { Step }

pub data Saved is Json {
  step: Step = :typing,
  passage: Passage = :garden,
  is_passage_settled: Bool = true,
  presses: List<Press> = [],
  resumed: Size = 0,
  corrections: Map<Size, Label> = Map(),
  is_example: Bool = false,
  chosen_id: Text? = none,
  // This is only read, by `adopt_earlier_computer`.
  computer: Computer = :windows,
}

live slot = storage.slot("session", Saved { is_passage_settled: false }, area: :tab)

// What the tab had saved when the page opened. The other modules' vars start from this.
pub var on_opening = @slot.value

live work = Saved {
  step: session.step,
  passage: session.passage,
  is_passage_settled: session.settled is not none,
  presses: session.recorder.presses,
  resumed: session.recorder.resumed,
  corrections: session.corrections,
  is_example: session.is_example,
  chosen_id: session.chosen_id,
}

task save {
  restart on @work

  @slot.set(@work)
}

// An earlier version saved the computer with the tab's work, and not for every tab.
task adopt_earlier_computer {
  earlier = @on_opening.computer
  if earlier != :windows and not preferences.is_computer_chosen {
    preferences.choose_computer(earlier)
  }
}
