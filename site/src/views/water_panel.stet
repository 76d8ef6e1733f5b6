// The pool's depth and the sun's angle.
import icons { Icon }
import ./controls { Slider }
import ../pool/focus
import ../sounding
import ../studio

pub view WaterPanel() {
  scene = studio.scene

  <section class="panel">
    <h2>"Sun and water"</h2>
    <Slider
      label="Sun height"
      shown="{scene.sun_height}°"
      amount={scene.sun_height}
      least={30}
      most={90}
      set={(it, to) => it.sun_height = to}
    />
    <Slider
      label="Sun bearing"
      shown="{scene.sun_direction}°"
      amount={scene.sun_direction}
      least={0}
      most={359}
      set={(it, to) => it.sun_direction = to}
    />
    <Slider
      label="Depth"
      shown="{scene.depth} cm"
      amount={scene.depth}
      least={20}
      most={300}
      step={5}
      set={(it, to) => it.depth = to}
    />
    <SharpnessChart/>
    <button
      disabled={not focus.has_lines(scene)}
      aria-busy={sounding.search.running}
      on.click={sounding.search()}
    >
      if sounding.search.running {
        "Trying every depth…"
      } else {
        <Icon name={icons.focus}/>
        "Find the sharpest depth"
      }
    </button>
  </section>
}

view SharpnessChart() {
  tallest = max(1, focus.sharpest(sounding.trials)?.sharpness else 1)

  <div class="sharpness">
    <span>"Sharpness"</span>
    if sounding.trials.is_empty() {
      <span class="hint unknown">"not measured yet"</span>
    } else {
      <svg
        viewBox="20 0 280 100"
        preserveAspectRatio="none"
        role="img"
        aria-label="Sharpness at each depth"
      >
        for trial in sounding.trials key trial.depth {
          percent = 100 * trial.sharpness / tallest
          <rect
            class.best={trial == sounding.best}
            x={trial.depth - 2}
            y={100 - percent}
            width="4"
            height={percent}
          />
        }
      </svg>
    }
    if sounding.best is some(best) { <span class="peak" role="status">"{best.depth} cm"</span> }
  </div>
}
