// A picture of when the keys were down, around one press.
import ../rules/label { is_intended }
import ../rules/sample { Sample }
import ./words { glyph }

const width = 400.0
const margin_ms = 700

pub view Timeline(sample: Sample, at: Size) {
  inspected = sample.presses[at]
  (start, end) = (inspected.down_ms - margin_ms, inspected.up_ms() + margin_ms)
  scale = width / F64(end - start)

  <svg class="timeline" viewBox="0 0 {width} 96" role="img" aria-label="When each key was down">
    <line x1="0" x2={width} y1="48" y2="48"/>
    for i, press in sample.presses key i {
      if press.up_ms() < start or press.down_ms > end { continue }
      left = F64(press.down_ms - start) * scale
      length = max(F64(press.hold_ms) * scale, 2.0)

      // Intended presses go above the line, and strays below it.
      (top, baseline) = if is_intended(sample.labels[i], 0) { (26, 19) } else { (50, 88) }
      <g class="label-{sample.labels[i].name}" class.inspected={i == at}>
        <rect x={left} y={top} width={length} height="20" rx="3"/>
        for j, repeat in press.repeats key j {
          <circle cx={left + F64(repeat.after_ms) * scale} cy={top + 10} r="2.5"/>
        }
        <text x={left + length / 2.0} y={baseline}>{glyph(press.letter)}</text>
      </g>
    }
  </svg>
}
