// How advice from earlier typing does on typing that it hasn't seen. Its settings are only named in
// a sentence, so that they aren't taken for the advice.
import ../rules/filter { no_filter }
import ../rules/outcome { Outcome }
import ../state/list { Recording }
import ./swallowed { Swallowed }
import ./words { describe, fixes_instead_of }

pub view Trial(recordings: [Recording], trial: Outcome?) {
  outcome = trial else return
  last = recordings.last() else return
  settings = if outcome.filter == no_filter { "no filter" } else { describe(outcome.filter) }

  <section class="sheet trial" aria-label="A trial on fresh typing">
    <div>
      <h3>"A trial on fresh typing"</h3>
      <p class="muted">
        "This isn’t your advice, which is above. "
        "It only checks how well settings from your earlier typing would have held up."
      </p>
    </div>
    <p class="finding">
      "Going by {first_few(recordings.size - 1)} alone, we would have picked {settings.lower_ascii()}. "
      "On {last.title.lower_ascii()}, that leaves {fixes_instead_of(outcome.fixes(), outcome.unfiltered)}."
      if outcome.is_worse() { " "<b>"That’s worse than no filter."</b> }
    </p>
    <Swallowed sample={last.sample} outcome={outcome}/>
  </section>
}

fn first_few(count: Int) -> Text {
  match count {
    1 => "recording 1"
    2 => "recordings 1 and 2"
    else => "recordings 1 to {count}"
  }
}
