// The measurements that each setting sorts presses by, for the page to plot.
import ./label { is_intended }
import ./press { Ms, gap_before }
import ./sample { Sample }

pub data Timings { intended: List<Ms> = [], stray: List<Ms> = [] }

// How long each press was down.
pub fn holds(sample: Sample) -> Timings { measure(sample, at => sample.presses[at].hold_ms) }

// How soon a key was pressed again, wherever that was within `limit_ms`.
pub fn gaps(sample: Sample, limit_ms: Ms) -> Timings {
  measure(sample, at => {
    gap = try gap_before(sample.presses, at)
    if gap <= limit_ms { gap } else { none }
  })
}

fn measure(sample: Sample, time_of: fn(Size) -> Ms?) -> Timings {
  var timings = Timings {}
  for at, label in sample.labels {
    time = time_of(at) else continue
    if is_intended(label, 0) { timings.intended.push(time) } else { timings.stray.push(time) }
  }

  timings
}
