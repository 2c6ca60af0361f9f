// The first step: copying the passage.
import icons { Icon }
import ../rules/press { letters_of, text_of }
import ../state/current { Standing }
import ../state/keys
import ../state/session
import ./asking { Asking }
import ./controls { Button }
import ./keeping { Keep }
import ./typed_box { TypedBox }

// The whole page listens, so that a stray click outside the box doesn't lose what's typed next.
pub fn hear_key(event: KeyEvent) {
  current.key_down(event)
  if keys.letter_of(event) is not none { Window.focus("typed") }
}

pub view Typing() {
  <div class="step">
    <header>
      <div>
        <h2>"Help your keyboard tell what you meant"</h2>
        <p class="lead">
          "If your hands shake, your computer can ignore the stray presses. "
          "Copy one sentence, and find the settings that do it best while sparing your double letters."
        </p>
      </div>
      <Emblem/>
    </header>
    <Copybook/>
    <div class="actions">
      if current.standing == :empty {
        <Button on.press={session.show_example()}><Icon name={icons.eye}/>"See an example"</Button>
        <Button on.press={session.change_passage()}>
          <Icon name={icons.shuffle}/>"Another sentence"
        </Button>
      } else {
        if current.standing == :recording {
          <Button class="primary" on.press={session.go_to(:checking)}>
            "I’m done typing"<Icon name={icons.arrow_right}/>
          </Button>
          <Keep/>
        }
        <StartOver/>
      }
    </div>
  </div>
}

view Emblem() {
  <div
    class="emblem"
    role="img"
    aria-label="The word “good”, typed with a brushed f and a third o that bounced"
  >
    <span class="keycap label-meant">"g"</span>
    <span class="keycap label-brush">"f"<small>"brush"</small></span>
    <span class="keycap label-meant">"o"</span>
    <span class="keycap label-meant">"o"</span>
    <span class="keycap label-bounce">"o"<small>"bounce"</small></span>
    <span class="keycap label-meant">"d"</span>
  </div>
}

view Copybook() {
  live letters = current.sample.passage
  live reached = current.sample.reached()
  live after_next = min(@reached + 1, @letters.size)
  live tip = if @reached == @letters.size {
    "That’s the whole sentence. Thank you."
  } else if current.tried_to_erase {
    "Backspace is off here, because the mistakes are what we learn from. Just carry on."
  } else {
    "There’s no hurry, and capitals don’t matter. If you use a keyboard filter already, turn it off first."
  }

  <section class="sheet">
    <p class="caption">"Copy this at your own pace, and leave the mistakes in"</p>
    <p class="passage" id="passage">
      <span class="copied">{text_of(@letters[..@reached])}</span>
      <mark>{text_of(@letters[@reached..@after_next])}</mark>
      {text_of(@letters[@after_next..])}
    </p>
    <TypedBox
      id="typed"
      aria-label="Your typing"
      aria-describedby="passage"
      autofocus
      text={text_of(letters_of(current.sample.presses))}
      hint="Just start typing."
    />
    <p class="alert touch-only">"This needs a keyboard with real keys."</p>
    <p class="muted" role="status">{status(current.standing, current.is_box_full, @tip)}</p>
  </section>
}

const too_short =
  "This is too short to count. It takes {current.fewest_presses} presses, and a held key is one."

table status(standing: Standing, is_box_full: Bool, tip: Str) -> Text {
  :too_short | true  | _ => "{too_short} The box is full, so start over."
  :too_short | false | _ => "{too_short} {tip}"
  _          | true  | _ => "The recording is full. Go on with what’s here, or start over."
  _          | false | _ => tip
}

view StartOver() {
  <Asking
    name="Start over"
    question="Erase your current typing and start over?"
    refusal="Don’t erase"
    consent="Erase it"
    on.consent={session.start_over()}
  >
    <Icon name={icons.rotate_ccw}/>"Start over"
  </Asking>
}
