// Two plots that show why a setting works: the strays fall on one side of its line.
import ../rules/filter { Filter }
import ../rules/press { Ms }
import ../rules/sample { Sample }
import ../rules/timings { Timings, gaps, holds }

const longest_hold_ms = 300
const longest_gap_ms = 500
const tick_ms = 100
const axis_left = 70.0
const axis_length = 360.0

pub view Reasons(sample: Sample, filter: Filter) {
  <div class="halves">
    <Plot
      class="holds label-brush"
      title="How long each key was down"
      timings={holds(sample)}
      end_ms={longest_hold_ms}
      cut_ms={filter.hold_ms}
    >
      "A minimum hold ignores the presses to the left of its line. "
      "Those over {longest_hold_ms} ms are drawn at the end."
    </Plot>
    <Plot
      class="gaps label-bounce"
      title="How soon the same key came again"
      timings={gaps(sample, longest_gap_ms)}
      end_ms={longest_gap_ms}
      cut_ms={filter.delay_ms}
    >
      "A repeat delay does the same. It works best between the bounces and the double letters."
    </Plot>
  </div>
}

view Plot(title: Str, timings: Timings, end_ms: Ms, cut_ms: Ms, children: view(), ...figure) {
  cut = position(cut_ms, end_ms)
  (strays, meant) =
    (timings.stray.count(it => it < cut_ms), timings.intended.count(it => it < cut_ms))

  <figure class="sheet" ...>
    <h3>{title}</h3>
    <svg
      viewBox="0 0 470 170"
      role="img"
      aria-label="Left of the line: {strays} stray, {meant} meant"
    >
      if cut_ms > 0 {
        <rect class="ignored" x={axis_left} y="0" width={cut - axis_left} height="140"/>
        <line class="cut" x1={cut} x2={cut} y1="0" y2="140"/>
      }
      for tick in 0..=end_ms by tick_ms {
        x = position(tick, end_ms)
        <line x1={x} x2={x} y1="0" y2="145"/>
        <text class="tick" x={x} y="164">
          if tick == end_ms { "{tick} ms" } else { "{tick}" }
        </text>
      }
      <Dots class="intended" name="Meant" times={timings.intended} end_ms={end_ms} middle={36}/>
      <Dots class="stray" name="Stray" times={timings.stray} end_ms={end_ms} middle={104}/>
    </svg>
    <figcaption>children()</figcaption>
  </figure>
}

view Dots(name: Str, times: [Ms], end_ms: Ms, middle: Int, ...g) {
  <g ...>
    <text x="0" y={middle + 6}>{name}</text>
    for i, time in times key i {
      // The dots are scattered up and down so that they don't hide each other.
      <circle cx={position(time, end_ms)} cy={middle + (i * 17 + 22) % 45 - 22} r="4.5"/>
    }
  </g>
}

fn position(time: Ms, end_ms: Ms) -> F64 {
  axis_left + axis_length * F64(min(time, end_ms)) / F64(end_ms)
}
