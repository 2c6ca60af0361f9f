// Each tab saves its own work, which outlasts a reload and goes when the tab is closed.
import json { Json }
import storage
import ../rules/computers { Computer }
import ../rules/label { Label }
import ../rules/passages { Passage }
import ../rules/press { Press }
import ./preferences
import ./steps { Step }

// Keep these fields in this order. If older text doesn't encode as it was, the slot keeps a copy of
// it, and "Forget everything" wouldn't reach that.
pub data Saved {
  step: Step = :typing,
  passage: Passage = :garden,
  is_passage_settled: Bool = true,
  presses: List<Press> = [],
  resumed: Size = 0,
  // These are the example's while it's open, since nothing has been typed then.
  corrections: Map<Size, Label> = Map(),
  is_example: Bool = false,
  // This is only read, by `adopt_earlier_computer`.
  computer: Computer = :windows,
  shown_id: Text? = none,
}

pub Saved is Json { shown_id as "chosen_id" }

pub fn Saved.settled_passage(self) -> Passage? {
  if @is_passage_settled { @passage } else { none }
}

pub fn Saved.corrections_to_typing(self) -> Map<Size, Label> {
  if @is_example { Map() } else { @corrections }
}

pub fn Saved.corrections_to_example(self) -> Map<Size, Label> {
  if @is_example { @corrections } else { Map() }
}

live slot = storage.slot("session", Saved { is_passage_settled: false }, area: :tab)

// What the tab had saved when the page opened. The other modules' vars start from this.
pub var on_opening = @slot.value

pub fn store(work: Saved) { @slot.set(work) }

// An earlier version saved the computer with the tab's work, and not for every tab.
task adopt_earlier_computer {
  earlier = @on_opening.computer
  if earlier != :windows and not preferences.is_computer_chosen {
    preferences.choose_computer(earlier)
  }
}
