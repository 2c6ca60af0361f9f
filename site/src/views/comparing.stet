// The third step: the recommendation, and how the other settings compare.
import icons { Icon }
import ../rules/choices { all_filters }
import ../rules/filter { Filter, no_filter }
import ../rules/recommend { recommend }
import ../rules/total { Total }
import ../state/list { Recording }
import ../state/preferences
import ../state/session
import ./advice { Advice }
import ./choosing { Choosing }
import ./controls { Button }
import ./fixes { Fixes }
import ./grid { Grid, total_for }
import ./reasons { Reasons }
import ./replay { Replay }
import ./trial { Trial }
import ./words { describe }

pub view Comparing(recordings: [Recording], shown: Recording) {
  live advice = recommend(recordings.map(recording => recording.sample), all_filters)
  live best = @advice.best(preferences.favor).filter

  <div class="step">
    <header>
      <div>
        <h2 id="heading" tabindex="-1">"What suits your hands"</h2>
        <p class="lead">
          "We replayed your typing {all_filters.size} ways. Times are in ms, or thousandths of a second."
        </p>
      </div>
      <Button class="primary" on.press={session.go_to(:setting_up)}>
        "Set up my computer"<Icon name={icons.arrow_right}/>
      </Button>
    </header>
    <Advice recordings={recordings} advice={@advice}/>
    <Trial recordings={recordings} trial={@advice.trial(preferences.favor)}/>
    <Explorer
      key={describe(@best)}
      recordings={recordings}
      shown={shown}
      totals={@advice.totals}
      best={@best}
    />
  </div>
}

view Explorer(recordings: [Recording], shown: Recording, totals: [Total], best: Filter) {
  var chosen = best

  <div class="halves">
    <section class="sheet">
      <div>
        <h3>"Try any other pair"</h3>
        <p class="muted">
          "Letters left to fix"
          if recordings.size > 1 { " in all your recordings" }
          ", "
          if @chosen.stops_repeats {
            "with held keys typing once."
          } else {
            "with held keys repeating."
          }
        </p>
      </div>
      <Grid totals={totals} best={best} chosen={edit @chosen}/>
      <div class="presets">
        <Button on.press={@chosen = no_filter}>"Every filter off"</Button>
        <Button on.press={@chosen = best}>"Recommended"</Button>
        if recordings.any(it => it.sample.presses.any(press => not press.repeats.is_empty())) {
          <Button on.press={@chosen.stops_repeats = not @chosen.stops_repeats}>
            if @chosen.stops_repeats { "Let held keys repeat" } else { "Make held keys type once" }
          </Button>
        }
      </div>
      <Fixes recordings={recordings} total={total_for(totals, @chosen)} heading="With this pair"/>
    </section>
    <Choosing recordings={recordings} shown={shown}>
      <Replay key={shown.id} sample={shown.sample} filter={@chosen}/>
    </Choosing>
  </div>
  if recordings.size > 1 {
    <h3 class="plotted">"The timings of {shown.title.lower_ascii()}"</h3>
  }
  <Reasons sample={shown.sample} filter={@chosen}/>
}
