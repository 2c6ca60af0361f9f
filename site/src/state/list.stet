// The recordings that the advice covers, and which of them is on show.
import ../rules/label { Label }
import ../rules/sample { Sample }
import ./current
import ./example
import ./saving
import ./shelf

pub type Source = kept(at: Moment) | current | example

// The sample is Frozen, so that a key which changes the last recording does no work on the others.
pub data Recording { key id: Text, title: Text, source: Source, sample: Frozen<Sample> }

// This is a live value of its own, so that these are only labeled again when the shelf changes.
live kept = List.filled_by(shelf.kept.size, i => {
  (id, it) = shelf.kept[i]
  sample = Frozen.of(Sample(it.passage.text, it.presses, it.corrections))
  Recording { id, title: title_at(i), source: :kept(it.kept_at), sample }
})

// From the oldest to the newest. The example is shown alone.
pub live recordings: List<Recording> = if example.is_open {
  sample = Frozen.of(example.sample)
  [Recording { id: "example", title: "The example", source: :example, sample }]
} else if current.standing == :recording {
  sample = Frozen.of(current.sample)
  @kept + [Recording { id: "current", title: title_at(@kept.size), source: :current, sample }]
} else {
  @kept
}

pub live is_empty = @recordings.is_empty()

// The one that's being corrected or replayed, which is the last unless another was picked.
pub var shown_id = saving.on_opening.shown_id
pub live shown = @recordings.first_where(it => @shown_id == it.id) else @recordings.last()

pub fn show(id: Text?) { @shown_id = id }

// Returns false if the correction to a kept recording couldn't be stored.
pub fn relabel(recording: Recording, at: Size, label: Label) -> Bool {
  match recording.source {
    :kept(_) => return shelf.relabel(recording.id, at, label)
    :current => current.relabel(at, label)
    :example => example.relabel(at, label)
  }

  true
}

fn title_at(position: Int) -> Text { "Recording {position + 1}" }
