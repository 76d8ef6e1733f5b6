// The loop's length, the water's pace, and how each wave's rhythm is nudged to fit it.
import math { tau }
import ./controls { Slider }
import ../pool/rhythm
import ../studio

const trace_width = 360

pub view LoopPanel() {
  (pace, seconds) = (studio.scene.pace, studio.scene.seconds)

  <Slider
    label="Length"
    shown="{seconds} s"
    amount={seconds}
    least={2}
    most={30}
    set={(it, to) => it.seconds = to}
  />
  <Slider
    label="Pace"
    shown="{pace}%"
    amount={pace}
    least={25}
    most={200}
    step={5}
    set={(it, to) => it.pace = to}
  />
  <p class="hint">
    "So that they all repeat together, each wave gets the nearest whole number of cycles from 1 to "
    "{rhythm.most_cycles(seconds)}. The faint line is the rhythm that it asked for."
  </p>
  <ul>
    for index, ripple in studio.scene.ripples key index {
      if not ripple.is_on { continue }
      cycles = rhythm.cycles_per_loop(ripple.tempo, pace, seconds)
      asked = rhythm.asked_cycles(ripple.tempo, pace, seconds)

      <li class="trace">
        <div>"Ripple {index + 1}"</div>
        <svg viewBox="0 -28 {trace_width} 56" aria-hidden="true">
          <polyline class="asked" points={trace(asked)}/>
          <polyline class="given" points={trace(F64(cycles))}/>
        </svg>
        <div class="count">"{asked} → " <strong>"{cycles}"</strong></div>
      </li>
    }
  </ul>
}

// The points of a wave that makes this many cycles across the drawing.
fn trace(cycles: F64) -> Text {
  points = List.filled_by(trace_width + 1, x => {
    height = 24.0 * (tau * cycles * F64(x) / F64(trace_width)).cos()
    "{x},{(-height).to_fixed(1)}"
  })

  points.join(" ")
}
