// The list of ripples, and the settings of the one that's chosen.
import icons { Icon }
import ./controls { Choice, Slider }
import ../pool/rhythm
import ../pool/scene { Kind, Ripple }
import ../selection
import ../sources { change_chosen }
import ../studio

pub view RipplesPanel() {
  <div class="numbers">
    for index, ripple in studio.scene.ripples key index {
      <button
        class="pick"
        class.off={not ripple.is_on}
        aria-label="Ripple {index + 1}"
        aria-pressed={index == selection.ripple}
        on.click={selection.choose(:ripples, index)}
      >
        "{index + 1}"
      </button>
    }
    <button
      class="pick end"
      aria-label="Add a ripple"
      data-tip="Add a ripple"
      disabled={sources.is_full}
      on.click={sources.add_anywhere()}
    >
      <Icon name={icons.plus}/>
    </button>
  </div>
  if studio.scene.ripples.get(selection.ripple) is some(ripple) {
    <Settings ripple={ripple}/>
  } else {
    <p class="hint">"There are no ripples. Add one, or click the water."</p>
  }
}

view Settings(ripple: Ripple) {
  (pace, seconds) = (studio.scene.pace, studio.scene.seconds)

  <Choice
    label="Kind"
    options={Kind.all.map(kind => kind.label)}
    chosen={Int(ripple.kind)}
    on.choose={change_chosen(it => it.kind = Kind.all[value])}
  />
  <RippleSlider
    label="Strength"
    unit="%"
    amount={ripple.strength}
    least={1}
    most={100}
    set={(it, to) => it.strength = to}
  />
  <RippleSlider
    label="Wavelength"
    unit=" cm"
    amount={ripple.wavelength}
    least={8}
    most={60}
    set={(it, to) => it.wavelength = to}
  />
  <RippleSlider
    label="Reach"
    unit=" cm"
    amount={ripple.reach}
    least={20}
    most={160}
    set={(it, to) => it.reach = to}
  />
  if ripple.kind == :swell {
    <RippleSlider
      label="Heading"
      unit="°"
      amount={ripple.heading}
      least={0}
      most={359}
      set={(it, to) => it.heading = to}
    />
  }
  <RippleSlider
    label="Rhythm"
    unit="/min"
    amount={ripple.tempo}
    least={1}
    most={90}
    set={(it, to) => it.tempo = to}
  />
  if pace != 100 {
    <p class="hint paced">
      "At {pace}% pace, that comes to "
      <strong>"{F64(ripple.tempo * pace) / 100.0}/min"</strong>
      "."
    </p>
  }
  <p class="hint nudge">
    "Cycles in the {seconds} s loop: {rhythm.asked_cycles(ripple.tempo, pace, seconds)} asked for, "
    <strong>"{rhythm.cycles_per_loop(ripple.tempo, pace, seconds)}"</strong>
    " used."
  </p>
  <div class="row">
    <label>
      <input
        type="checkbox"
        role="switch"
        checked={ripple.is_on}
        on.change={change_chosen(it => it.is_on = checked)}
      />
      "Rippling"
    </label>
    <button class="ghost small end" on.click={selection.remove(:ripples)}>
      <Icon name={icons.trash_2}/>"Remove"
    </button>
  </div>
}

view RippleSlider(
  label: Str,
  unit: Str,
  amount: Int,
  least: Int,
  most: Int,
  set: fn(edit Ripple, Int),
) {
  <Slider
    label={label}
    shown="{amount}{unit}"
    amount={amount}
    least={least}
    most={most}
    set={(scene, to) => selection.edit_ripple(edit scene, ripple => set(edit ripple, to))}
  />
}
