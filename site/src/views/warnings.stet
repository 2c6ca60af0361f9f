// The reasons not to trust the advice too far. Each draws nothing unless it applies.
import ../state/list { Recording }

pub view DoubtWarning(recordings: [Recording]) {
  names = recordings.filter(it => it.sample.is_doubtful).map(it => it.title.lower_ascii())

  if names.is_empty() { return }

  <p class="alert warning">
    if recordings.size > 1 { "In {listing(names)}, some" } else { "Some" }
    " typing wasn’t in the sentence. This advice may be wrong, "
    "and may swallow letters that aren’t listed. Look at the labels on Check."
  </p>
}

pub view RoughGuessWarning(recordings: [Recording]) {
  if not recordings.all(it => it.sample.is_thin()) { return }

  <p class="alert warning">
    "Less than half of {if recordings.size > 1 { "each" } else { "the" }} sentence was copied, "
    "so this is only a rough guess."
  </p>
}

fn listing(names: [Text]) -> Text {
  last = names.size - 1
  if last == 0 { names[0] } else { "{names[..last].join(", ")} and {names[last]}" }
}
