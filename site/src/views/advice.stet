// A recommendation, together with its price.
import ../rules/filter { Filter, no_filter }
import ../rules/outcome { Outcome }
import ../rules/sample { Sample }
import ./swallowed { Swallowed }
import ./words { setting }

pub view Advice(sample: Sample, best: Outcome) {
  live unfiltered = Outcome(sample, no_filter).fixes()

  <section class="sheet advice" aria-label="Recommendation">
    <h3>{verdict(@unfiltered, best)}</h3>
    <Settings filter={best.filter}/>
    <Swallowed sample={sample} outcome={best}/>
    if sample.is_thin() {
      <p class="alert warning">
        "Less than half of the sentence was copied, so this is only a rough guess."
      </p>
    }
  </section>
}

fn verdict(unfiltered: Int, best: Outcome) -> Text {
  if unfiltered == 0 { return "There were no stray letters, so you need no filter." }
  if best.filter == no_filter {
    return "None of the settings we tried would help, so leave them off."
  }

  left = if best.fixes() == 0 { "nothing" } else { best.fixes().with_noun("letter", "letters") }
  "These settings leave {left} to fix, instead of {unfiltered}."
}

view Settings(filter: Filter) {
  <dl class="settings">
    <div class="label-brush">
      <dt>"Minimum hold"</dt>
      <dd class="figure">{setting(filter.hold_ms)}</dd>
      <dd>"How long a key has to stay down to count. It stops brushed neighbors."</dd>
    </div>
    <div class="label-bounce">
      <dt>"Repeat delay"</dt>
      <dd class="figure">{setting(filter.delay_ms)}</dd>
      <dd>"How long a key rests before it can be pressed again. It stops bounces."</dd>
    </div>
    if filter.stops_repeats {
      <div class="label-held">
        <dt>"Held keys"</dt>
        <dd class="figure">"Type once"</dd>
        <dd>"With key repeat off, a key that stays down doesn’t run on."</dd>
      </div>
    }
  </dl>
}
