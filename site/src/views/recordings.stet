// The person's list of recordings.
import ../rules/press { letters_of, text_of }
import ../state/session { Recording }
import ./words { when_typed }

// This much of the typing is enough to know a recording by.
const most_presses_shown = 30

pub view Recordings(recordings: [Recording]) {
  <section class="sheet recordings" aria-label="Your recordings">
    <h3>"Your recordings"</h3>
    <ol>
      for recording in recordings { <Row recording={recording}/> }
    </ol>
  </section>
}

view Row(recording: Recording) {
  presses = recording.sample.presses
  start = text_of(letters_of(presses[..min(presses.size, most_presses_shown)]))

  <li>
    <div>
      <p class="name">
        <b>{recording.title}</b>" "<span class="muted">{when_typed(recording)}</span>
      </p>
      <p class="start">
        {start} if presses.size > most_presses_shown { "…" }
      </p>
    </div>
  </li>
}
