// The controls that the panels are made of.
import browser
import ../pool/scene { Scene }
import ../preview
import ../studio

// A finger moves a slider as soon as it lands, but the browser may yet take the touch over, as it
// does to scroll. The slider can go on following the finger even then.
type Touch = off | sliding | taken_over

// `set` puts an amount in a scene. One slide is one gesture.
pub view Slider(
  label: Str,
  shown: Str,
  amount: Int,
  least: Int,
  most: Int,
  step: Int = 1,
  set: fn(edit Scene, Int),
) {
  var touch = Touch.off

  task hold_preview {
    run while @touch == :sliding

    preview.add_finger()
    on_exit(() => preview.remove_finger())
    await until false
  }

  // A finger that lands during a scroll has no pointerdown. Unless it's passive, a listener for
  // this changes which touches scroll.
  fn hear_late_fingers(input: HTMLInputElement) {
    input.on_touchstart(_ => if @touch == :off { @touch = :taken_over }, passive: true)
  }

  fn follow(to: Int) {
    match @touch {
      :off => studio.adjust(scene => set(edit scene, to))
      :sliding => preview.try_out(scene => set(edit scene, to))
      :taken_over => {}
    }
  }

  // So far the finger has only changed the preview, so this sets the amount that's showing for
  // real.
  fn finish_touch() {
    if @touch != :sliding { return }
    @touch = :off
    studio.adjust(scene => set(edit scene, amount))
    studio.commit()
  }

  <label class="setting">
    <span>{label}</span>
    <input
      type="range"
      aria-label={label}
      aria-valuetext={shown}
      min={least}
      max={most}
      step={step}
      value={amount}
      on.input={follow(value)}
      on.change={studio.commit()}
      on.pointerdown={@touch = if event.touch or event.pen { :sliding } else { :off }}
      on.pointerup={finish_touch()}
      on.pointercancel={if @touch == :sliding { @touch = :taken_over }}
      on.mount={hear_late_fingers(element)}
      on.touchend={@touch = :off}
      on.touchcancel={@touch = :off}
    />
    <span class="shown">{shown}</span>
  </label>
}

// A row of buttons, of which one is pressed. `on.choose` is given its position.
pub view Choice(label: Str, options: [Str], chosen: Int, on.choose: Int) {
  <div class="setting">
    <span>{label}</span>
    <div class="segmented" role="group" aria-label={label}>
      for index, option in options key index {
        <button
          type="button"
          class="small"
          aria-pressed={index == chosen}
          on.click={on.choose(index)}
        >
          {option}
        </button>
      }
    </div>
  </div>
}
