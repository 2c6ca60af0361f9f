import ../rules/filter { Stroke }
import ../rules/outcome { Outcome }
import ../rules/press { Press }
import ../rules/sample { Sample }
import ./words { glyph, letter_name }

// Every intended letter that a filter would swallow. The list is never cut short or folded away.
pub view Swallowed(sample: Sample, outcome: Outcome) {
  count = outcome.swallowed.size

  if count == 0 {
    <Spared/>
  } else {
    <div class="swallowed">
      <p><b>"This would swallow {count.with_noun("letter", "letters")} that you meant:"</b></p>
      <ul>
        for i, stroke in outcome.swallowed key i {
          (before, after) = sample.word_around(stroke)
          <li>
            <span class="in-word">{before}<mark>{glyph(stroke.letter)}</mark>{after}</span>
            " "
            <span>{reason(stroke, sample.presses[stroke.at])}</span>
          </li>
        }
      </ul>
      if count > outcome.to_retype {
        <p>"A stray press happens to fill in for {count - outcome.to_retype} of these."</p>
      }
    </div>
  }
}

pub view Spared() {
  <div class="swallowed spared"><p><b>"Every letter you meant gets through."</b></p></div>
}

fn reason(stroke: Stroke, press: Press) -> Text {
  name = letter_name(stroke.letter)
  match stroke.block {
    some(:too_soon(gap)) if stroke.is_repeat() =>
      "The {name} came from holding the key, which was pressed {gap} ms after the last."
    some(:too_soon(gap)) => "The {name} came {gap} ms after the last."
    _ if stroke.is_repeat() => "The {name} came from holding the key."
    else => "The {name} was down for {press.hold_ms} ms."
  }
}
