// The person's list of recordings.
import icons { Icon }
import ../rules/press { letters_of, text_of }
import ../state/list { Recording }
import ../state/session
import ../state/shelf
import ./asking { Asking }
import ./words { when_typed }

// This much of the typing is enough to know a recording by.
const most_presses_shown = 30

pub view Recordings() {
  <section class="sheet recordings" aria-label="Your recordings">
    <h3>"Your recordings"</h3>
    <ol tabindex="-1">
      for recording in list.recordings { <Row recording={recording}/> }
    </ol>
    <div class="actions">
      <Asking
        name="Forget everything"
        question="Forget all your recordings, your current typing and your choice of computer?"
        refusal="Keep them"
        consent="Forget them"
        on.consent={session.forget_everything()}
      >
        <Icon name={icons.eraser}/>"Forget everything"
      </Asking>
    </div>
  </section>
}

view Row(recording: Recording) {
  presses = recording.sample.presses
  start = text_of(letters_of(presses[..min(presses.size, most_presses_shown)]))

  <li>
    <div>
      <p class="name">
        <b>{recording.title}</b>" "<span class="muted">{when_typed(recording)}</span>
      </p>
      <p class="start">
        {start} if presses.size > most_presses_shown { "…" }
      </p>
    </div>
    if recording.source is :kept(_) {
      name = "Remove {recording.title.lower_ascii()}"
      <Asking
        name={name}
        aria-label={name}
        question="{name} for good?"
        refusal="Keep it"
        consent="Remove it"
        on.consent={shelf.remove(recording.id)}
      >
        <Icon name={icons.trash}/>"Remove"
      </Asking>
    }
  </li>
}
