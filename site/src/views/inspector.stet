// One press up close, with the buttons that label it.
import icons { Icon }
import ../rules/label { Label }
import ../rules/press { Press }
import ../rules/tremor
import ../state/list { Recording }
import ./controls { Button }
import ./timeline { Timeline }
import ./words { label_meaning, label_title, letter_name }

pub view Inspector(recording: Recording, edit at: Size) {
  var was_refused = false
  live flagged = recording.sample.flagged()
  sample = recording.sample
  press = sample.presses.get(@at) else return

  <section class="sheet inspector" id="inspector" aria-label="The chosen press">
    <div role="status">
      <h3>"Press {@at + 1} of {sample.presses.size}: {letter_name(press.letter)}"</h3>
      <p class="evidence">{evidence(sample.presses, @at)}</p>
    </div>
    <Timeline sample={sample} at={@at}/>
    <div class="buttons" role="group" aria-label="What was this press?">
      for label in Label.all {
        <Button
          class="choice label-{label.name}"
          aria-label={label_title(label)}
          aria-description={label_meaning(label)}
          aria-pressed={sample.labels[@at] == label}
          on.press={@was_refused = not list.relabel(recording, @at, label)}
        >
          <span>{label_title(label)}</span>
          <small>{label_meaning(label)}</small>
        </Button>
      }
    </div>
    <div class="buttons moves">
      <Move at={edit @at} to={@flagged.last_where(other => other < @at)}>
        <Icon name={icons.chevrons_left}/>"Previous stray"
      </Move>
      <Move at={edit @at} to={@flagged.first_where(other => other > @at)}>
        "Next stray"<Icon name={icons.chevrons_right}/>
      </Move>
      <Move at={edit @at} to={Size.of(@at - 1)}>
        <Icon name={icons.chevron_left}/>"Previous press"
      </Move>
      <Move at={edit @at} to={if @at + 1 < sample.presses.size { @at + 1 } else { none }}>
        "Next press"<Icon name={icons.chevron_right}/>
      </Move>
    </div>
    if @was_refused {
      <p class="alert warning" role="alert">
        "The browser wouldn’t store your last correction, so that label hasn’t changed."
      </p>
    }
  </section>
}

// With nowhere to go, the button is only marked as disabled, so that it keeps the focus.
view Move(edit at: Size, to: Size?, children: view()) {
  <Button class="move" aria-disabled={to is none} on.press={@at = to else return}>
    children()
  </Button>
}

fn evidence(presses: [Press], at: Size) -> Text {
  held = "Down for {presses[at].hold_ms} ms"
  if tremor.rebound_ms(presses, at) is some(gap) {
    return "{held}, {gap} ms after the same key came up."
  }

  if tremor.brushed_with(presses, at) is some(letter) {
    return "{held}, along with its neighbor, {letter_name(letter)}."
  }

  "{held}."
}
