// A recommendation, together with its price.
import ../rules/filter { Filter, no_filter }
import ../rules/recommend { Recommendation }
import ../rules/total { Total }
import ../state/list { Recording }
import ../state/preferences
import ./favoring { FavorSwitch, FavoredLine }
import ./fixes { Fixes }
import ./keeping { Keep }
import ./swallowed { Spared, Swallowed }
import ./warnings { DoubtWarning, RoughGuessWarning }
import ./words { fixes_instead_of, setting }

// The switch, the advice and the offer to keep the typing, as both Compare and Set up have them.
// Each part that takes `recordings` decides for itself whether it has anything to say.
pub view Advice(recordings: [Recording], advice: Recommendation) {
  best = advice.best(preferences.favor)

  <FavorSwitch recordings={recordings}/>
  <section class="sheet advice" aria-label="Recommendation">
    <h3>{headline(best, advice.none_suits_all)}</h3>
    <DoubtWarning recordings={recordings}/>
    <FavoredLine recordings={recordings} total={best}/>
    <Settings filter={best.filter}/>
    <EachRecording recordings={recordings} total={best}/>
    <AllSwallowed recordings={recordings} total={best}/>
    <RoughGuessWarning recordings={recordings}/>
    <Invitation recordings={recordings}/>
  </section>
  <OfferToKeep recordings={recordings}/>
}

fn headline(best: Total, none_suits_all: Bool) -> Text {
  if best.unfiltered() == 0 { return "There were no stray letters, so you need no filter." }
  if none_suits_all {
    return "No setting suits all your recordings, so leave them off."
  }

  if best.filter == no_filter {
    return "None of the settings we tried would help, so leave them off."
  }

  "These settings leave {fixes_instead_of(best.fixes(), best.unfiltered())}."
}

view Settings(filter: Filter) {
  <dl class="settings">
    <div class="label-brush">
      <dt>"Minimum hold"</dt>
      <dd class="figure">{setting(filter.hold_ms)}</dd>
      <dd>"How long a key has to stay down to count. It stops brushed neighbors."</dd>
    </div>
    <div class="label-bounce">
      <dt>"Repeat delay"</dt>
      <dd class="figure">{setting(filter.delay_ms)}</dd>
      <dd>"How long a key rests before it can be pressed again. It stops bounces."</dd>
    </div>
    if filter.stops_repeats {
      <div class="label-held">
        <dt>"Held keys"</dt>
        <dd class="figure">"Type once"</dd>
        <dd>"With key repeat off, a key that stays down doesn’t run on."</dd>
      </div>
    }
  </dl>
}

// With one recording, the headline has these figures already.
view EachRecording(recordings: [Recording], total: Total) {
  if recordings.size > 1 {
    <Fixes recordings={recordings} total={total} heading="With this advice"/>
  }
}

view AllSwallowed(recordings: [Recording], total: Total) {
  if total.swallowed() == 0 { <Spared/> }
  for i, recording in recordings {
    if total.outcomes[i].swallowed.is_empty() { continue }
    <div class="lost">
      if recordings.size > 1 { <h4>{recording.title}</h4> }
      <Swallowed sample={recording.sample} outcome={total.outcomes[i]}/>
    </div>
  }
}

view Invitation(recordings: [Recording]) {
  [only] = recordings else return
  opening = match only.source {
    :kept(_) => "Come"
    :current => "Keep it, and come"
    :example => return
  }

  <p class="invitation">
    "This rests on one recording, and a tremor changes from day to day. "
    "{opening} back to type on another day, for advice that suits both."
  </p>
}

view OfferToKeep(recordings: [Recording]) {
  if recordings.any(it => it.source == :current) { <div class="actions"><Keep/></div> }
}
