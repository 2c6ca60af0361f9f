// The third step: the recommendation, and how the other settings compare.
import ../rules/recommend { all_filters, recommend }
import ../rules/sample { Sample }
import ./advice { Advice }

pub view Comparing(sample: Sample) {
  live best = recommend(sample, all_filters)

  <div class="step">
    <header>
      <h2 id="heading" tabindex="-1">"What suits your hands"</h2>
      <p class="lead">
        "We replayed your typing {all_filters.size} ways. Times are in ms, or thousandths of a second."
      </p>
    </header>
    <Advice sample={sample} best={@best}/>
  </div>
}
