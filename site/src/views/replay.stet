// The recording as it would have come out through one filter, letter by letter.
import icons { Icon }
import ../rules/filter { Filter, Stroke, output }
import ../rules/outcome { Fate, Outcome, fate_of }
import ../rules/press { text_of }
import ../rules/sample { Sample }
import ./controls { Button }
import ./swallowed { Swallowed }
import ./words { describe, glyph }

const letter_time = 70ms

pub view Replay(sample: Sample, filter: Filter) {
  var progress: Size = 0
  live outcome = Outcome(sample, filter)
  live total = @outcome.strokes.size
  live played = if play.running { min(@progress, @total) } else { @total }

  action play() {
    restart if running

    for count in 0..=@total {
      @progress = count
      await sleep(letter_time)
    }
  }

  <section class="sheet replay" aria-label="Replay">
    <header>
      <div role="status">
        <h3>"The replay"</h3>
        <p>{describe(filter)}</p>
        <p class="score">
          "{@outcome.fixes()} to fix: {@outcome.to_delete} to delete, {@outcome.to_retype} to retype"
        </p>
      </div>
      <Button on.press={if play.running { play.stop() } else { play() }}>
        if play.running {
          <Icon name={icons.square}/>"Stop"
        } else {
          <Icon name={icons.play}/>"Play"
        }
      </Button>
    </header>
    <Sent sample={sample} strokes={@outcome.strokes} played={@played}/>
    <div>
      <p class="caption">"What reaches the screen"</p>
      <p class="tape">
        <span class="screen">{text_of(output(@outcome.strokes[..@played]))}</span>
        // The rest keeps its room, so that the page holds still while it plays.
        <span class="unplayed">{text_of(output(@outcome.strokes[@played..]))}</span>
      </p>
    </div>
    <Swallowed sample={sample} outcome={@outcome}/>
  </section>
}

view Sent(sample: Sample, strokes: [Stroke], played: Size) {
  <div>
    <p class="caption">"What the keys sent"</p>
    <p class="tape sent">
      for i, stroke in strokes key i {
        fate = fate_of(sample, stroke)
        letter = if fate == :kept { "{stroke.letter}" } else { glyph(stroke.letter) }
        <span class="fate-{fate.name}" class.waiting={i >= played}>{letter}</span>
      }
    </p>
    <ul class="fates">
      for fate in Fate.all {
        count = strokes[..played].count(stroke => fate_of(sample, stroke) == fate)
        <li><span class="swatch fate-{fate.name}"></span>"{count} {fate_title(fate)}"</li>
      }
    </ul>
  </div>
}

table fate_title(fate: Fate) -> Str {
  :kept      => "meant and kept"
  :removed   => "stray and removed"
  :left_in   => "stray but left in"
  :swallowed => "meant but swallowed"
}
