// The controls that the panels are made of.
import ../studio

// One slide is one gesture, so `on.slide` should call `studio.adjust`.
pub view Slider(
  label: Str,
  shown: Str,
  amount: Int,
  least: Int,
  most: Int,
  step: Int = 1,
  on.slide: Int,
) {
  <label class="setting">
    <span>{label}</span>
    <input
      type="range"
      aria-label={label}
      aria-valuetext={shown}
      min={least}
      max={most}
      step={step}
      value={amount}
      on.input={on.slide(value)}
      on.change={studio.commit()}
    />
    <span class="shown">{shown}</span>
  </label>
}

// A row of buttons, of which one is pressed. `on.choose` is given its position.
pub view Choice(label: Str, options: [Str], chosen: Int, on.choose: Int) {
  <div class="setting">
    <span>{label}</span>
    <div class="segmented" role="group" aria-label={label}>
      for index, option in options key index {
        <button
          type="button"
          class="small"
          aria-pressed={index == chosen}
          on.click={on.choose(index)}
        >
          {option}
        </button>
      }
    </div>
  </div>
}
