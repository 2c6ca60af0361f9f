// A box that filters the keys as they're typed, to get the feel of a filter before turning it on.
import icons { Icon }
import ../rules/filter { Filter, output, replay }
import ../rules/press { Ms, text_of }
import ../rules/recorder { Recorder }
import ../state/clock
import ../state/keys
import ./controls { Button }
import ./typed_box { TypedBox }
import ./words { glyph }

pub view Practice(filter: Filter) {
  var recorder = Recorder()
  var now: Ms = 0
  live strokes = replay(@recorder.presses_at(@now), filter)

  // A key that's still down may yet be held long enough.
  live ignored = @strokes.filter(stroke => not stroke.passes() and @recorder.has_ended(stroke.at))

  // A letter appears as soon as its key has been down long enough, which no event reports.
  task follow_held_keys {
    run while @recorder.is_any_down()

    loop {
      _ = await Window.next_frame()
      @now = clock.now()
    }
  }

  <section class="sheet">
    <h3>"Feel it first"</h3>
    <TypedBox
      id="practice"
      aria-label="Practice typing"
      text={text_of(output(@strokes))}
      hint="Click here, and type anything with these settings on."
      on.keydown={
        if keys.is_part_of_typing(@recorder, event) { event.prevent_default() }
        keys.record_down(edit @recorder, event)
      }
      on.keyup={keys.record_up(edit @recorder, event)}
      on.blur={@recorder.release_all(clock.now())}
    />
    <p class="muted ignored">
      "Ignored: "
      if @ignored.is_empty() {
        "nothing yet"
      } else {
        {@ignored.map(stroke => glyph(stroke.letter)).join(" ")}
      }
    </p>
    <div class="actions">
      <Button
        on.press={
          @recorder = Recorder()
          Window.focus("practice")
        }
      >
        <Icon name={icons.eraser}/>"Clear"
      </Button>
    </div>
  </section>
}
