// The second step: correcting the labels.
import icons { Icon }
import ../rules/label { Label }
import ../rules/sample { Sample }
import ../state/list { Recording }
import ../state/session
import ./choosing { Choosing }
import ./controls { Button }
import ./inspector { Inspector }
import ./words { glyph, label_title, letter_name }

pub view Checking(recordings: [Recording], shown: Recording) {
  <div class="step">
    <header>
      <div>
        <h2 id="heading" tabindex="-1">"Did we read you right?"</h2>
        <p class="lead">
          "Here’s every press you made. If one has the wrong label, pick it and say what it was."
        </p>
      </div>
      <Button class="primary" on.press={session.go_to(:comparing)}>
        "Find my settings"<Icon name={icons.arrow_right}/>
      </Button>
    </header>
    <Choosing recordings={recordings} shown={shown}>
      <Workbench key={shown.id} recording={shown}/>
    </Choosing>
  </div>
}

view Workbench(recording: Recording) {
  var inspected: Size = recording.sample.flagged().first() else 0
  sample = recording.sample

  <div class="workbench">
    <Inspector recording={recording} at={edit @inspected}/>
    <section class="sheet presses" aria-label="Your presses">
      <Tally labels={sample.labels}/>
      <div class="words">
        for number, word in sample.words() key number {
          <div class="word">
            for at in word {
              <PressKey
                sample={sample}
                at={at}
                is_inspected={at == @inspected}
                on.press={
                  @inspected = at
                  Window.scroll_into_view("inspector")
                }
              />
            }
          </div>
        }
      </div>
    </section>
  </div>
}

view Tally(labels: [Label]) {
  <ul class="tally">
    for label in Label.all {
      <li class="label-{label.name}">
        "{label_title(label)} "<b>{labels.count(it => it == label)}</b>
      </li>
    }
  </ul>
}

// Tab skips these, since there are over a hundred. The inspector's buttons reach every one.
view PressKey(sample: Sample, at: Size, is_inspected: Bool, on.press) {
  (press, label) = (sample.presses[at], sample.labels[at])

  <Button
    class="keycap label-{label.name}"
    tabindex="-1"
    aria-label="Press {at + 1}, {letter_name(press.letter)}, {label_title(label)}"
    aria-current={is_inspected}
    on.press={on.press()}
  >
    <span>
      {glyph(press.letter)} if not press.repeats.is_empty() {
        <sup>"×{press.repeats.size + 1}"</sup>
      }
    </span>
    if label != :meant { <small>{label.name}</small> }
  </Button>
}
