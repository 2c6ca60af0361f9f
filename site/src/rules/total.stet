// What one filter would have left to fix in all of a person's recordings.
import ./filter { Filter }
import ./outcome { Outcome }
import ./sample { Sample }

pub type Total {
  pub readonly filter: Filter,
  // One for each recording, in their order.
  pub readonly outcomes: List<Outcome>,
}

pub fn Total.new(samples: [Sample], filter: Filter) -> Total {
  claim result.filter == filter and result.outcomes.size == samples.size

  // Each recording is replayed by itself, so no press in one affects another.
  claim every i, sample in samples { result.outcomes[i] == Outcome(sample, filter) }

  Total { filter, outcomes: samples.map(sample => Outcome(sample, filter)) }
}

// The total for just the first few recordings, which needn't be replayed again.
pub fn Total.of_first(self, count: Size) -> Total {
  require count <= @outcomes.size
  claim result.filter == @filter and result.outcomes == @outcomes[..count]

  Total { filter: @filter, outcomes: @outcomes[..count] }
}

pub fn Total.fixes(self) -> Int { @outcomes.sum(outcome => outcome.fixes()) }

pub fn Total.newest_fixes(self) -> Int {
  if @outcomes.is_empty() { 0 } else { @outcomes[@outcomes.size - 1].fixes() }
}

pub fn Total.unfiltered(self) -> Int { @outcomes.sum(outcome => outcome.unfiltered) }

pub fn Total.swallowed(self) -> Int { @outcomes.sum(outcome => outcome.swallowed.size) }

pub fn Total.qualifies(self) -> Bool { @outcomes.all(outcome => not outcome.rules_out()) }

// If nothing was meant, even blocking every key would qualify, so something has to get through too.
pub fn Total.is_usable(self) -> Bool {
  @qualifies() and @outcomes.any(outcome => outcome.right > 0)
}
