// A recommendation, together with its price.
import ../rules/filter { Filter, no_filter }
import ../rules/recommend { Recommendation }
import ../rules/total { Total }
import ../state/current
import ../state/example
import ../state/list { Recording }
import ../state/preferences
import ./fixes { Fixes }
import ./swallowed { Spared, Swallowed }
import ./words { fixes_instead_of, setting }

pub view Advice(recordings: [Recording], advice: Recommendation) {
  is_several = recordings.size > 1
  best = advice.best(preferences.favor)

  <section class="sheet advice" aria-label="Recommendation">
    <h3>{verdict(best, advice.none_suits_all)}</h3>
    <Doubts recordings={recordings}/>
    if is_several and preferences.favor == :newest {
      newest = recordings.size - 1
      outcome = best.outcomes[newest]
      <p class="favored">
        "This favors your newest, "<b>{recordings[newest].title.lower_ascii()}</b>". "
        "On that one, it leaves {fixes_instead_of(outcome.fixes(), outcome.unfiltered)}."
      </p>
    }
    <Settings filter={best.filter}/>
    if is_several {
      <Fixes recordings={recordings} total={best} heading="With this advice"/>
    }
    <AllSwallowed recordings={recordings} total={best}/>
    if recordings.all(recording => recording.sample.is_thin()) {
      <p class="alert warning">
        "Less than half of {if is_several { "each" } else { "the" }} sentence was copied, "
        "so this is only a rough guess."
      </p>
    }
    if not is_several and not example.is_open {
      <p class="invitation">
        "This rests on one recording, and a tremor changes from day to day. "
        if current.standing == :recording { "Keep it, and come" } else { "Come" }
        " back to type on another day, for advice that suits both."
      </p>
    }
  </section>
}

fn verdict(best: Total, none_suits_all: Bool) -> Text {
  if best.unfiltered() == 0 { return "There were no stray letters, so you need no filter." }
  if none_suits_all {
    return "No setting suits all your recordings, so leave them off."
  }

  if best.filter == no_filter {
    return "None of the settings we tried would help, so leave them off."
  }

  "These settings leave {fixes_instead_of(best.fixes(), best.unfiltered())}."
}

view Doubts(recordings: [Recording]) {
  names = recordings.filter(it => it.sample.is_doubtful).map(it => it.title.lower_ascii())

  if names.is_empty() { return }

  <p class="alert warning">
    if recordings.size > 1 { "In {listing(names)}, some" } else { "Some" }
    " typing wasn’t in the sentence. This advice may be wrong, "
    "and may swallow letters that aren’t listed. Look at the labels on Check."
  </p>
}

fn listing(names: [Text]) -> Text {
  last = names.size - 1
  if last == 0 { names[0] } else { "{names[..last].join(", ")} and {names[last]}" }
}

view AllSwallowed(recordings: [Recording], total: Total) {
  if total.swallowed() == 0 { <Spared/> }
  for i, recording in recordings {
    if total.outcomes[i].swallowed.is_empty() { continue }
    <div class="lost">
      if recordings.size > 1 { <h4>{recording.title}</h4> }
      <Swallowed sample={recording.sample} outcome={total.outcomes[i]}/>
    </div>
  }
}

view Settings(filter: Filter) {
  <dl class="settings">
    <div class="label-brush">
      <dt>"Minimum hold"</dt>
      <dd class="figure">{setting(filter.hold_ms)}</dd>
      <dd>"How long a key has to stay down to count. It stops brushed neighbors."</dd>
    </div>
    <div class="label-bounce">
      <dt>"Repeat delay"</dt>
      <dd class="figure">{setting(filter.delay_ms)}</dd>
      <dd>"How long a key rests before it can be pressed again. It stops bounces."</dd>
    </div>
    if filter.stops_repeats {
      <div class="label-held">
        <dt>"Held keys"</dt>
        <dd class="figure">"Type once"</dd>
        <dd>"With key repeat off, a key that stays down doesn’t run on."</dd>
      </div>
    }
  </dl>
}
