// The list of ripples, and the settings of the one that's chosen.
import icons { Icon }
import ./controls { Choice, Slider }
import ./loop_panel { asked_cycles }
import ../pool/rhythm
import ../pool/scene { Kind, Ripple }
import ../sources { adjust_chosen, change_chosen }
import ../studio

pub view RipplesPanel() {
  <div class="numbers">
    for index, ripple in studio.scene.ripples key index {
      <button
        class="pick"
        class.off={not ripple.is_on}
        aria-label="Ripple {index + 1}"
        aria-pressed={index == sources.chosen}
        on.click={sources.choose(index)}
      >
        "{index + 1}"
      </button>
    }
    <button
      class="pick end"
      aria-label="Add a ripple"
      data-tip="Add a ripple"
      disabled={sources.is_full}
      on.click={sources.add_anywhere()}
    >
      <Icon name={icons.plus}/>
    </button>
  </div>
  if studio.scene.ripples.get(sources.chosen) is some(ripple) {
    <Settings ripple={ripple}/>
  } else {
    <p class="hint">"There are no ripples. Add one, or click the water."</p>
  }
}

view Settings(ripple: Ripple) {
  (pace, seconds) = (studio.scene.pace, studio.scene.seconds)

  <Choice
    label="Kind"
    options={Kind.all.map(kind => kind.label)}
    chosen={Int(ripple.kind)}
    on.choose={change_chosen(it => it.kind = Kind.all[value])}
  />
  <Slider
    label="Strength"
    shown="{ripple.strength}%"
    amount={ripple.strength}
    least={1}
    most={100}
    on.slide={adjust_chosen(it => it.strength = value)}
  />
  <Slider
    label="Wavelength"
    shown="{ripple.wavelength} cm"
    amount={ripple.wavelength}
    least={8}
    most={60}
    on.slide={adjust_chosen(it => it.wavelength = value)}
  />
  <Slider
    label="Reach"
    shown="{ripple.reach} cm"
    amount={ripple.reach}
    least={20}
    most={160}
    on.slide={adjust_chosen(it => it.reach = value)}
  />
  if ripple.kind == :swell {
    <Slider
      label="Heading"
      shown="{ripple.heading}°"
      amount={ripple.heading}
      least={0}
      most={359}
      on.slide={adjust_chosen(it => it.heading = value)}
    />
  }
  <Slider
    label="Rhythm"
    shown="{ripple.tempo}/min"
    amount={ripple.tempo}
    least={1}
    most={90}
    on.slide={adjust_chosen(it => it.tempo = value)}
  />
  if pace != 100 {
    <p class="hint paced">
      "At {pace}% pace, that comes to "
      <strong>"{F64(ripple.tempo * pace) / 100.0}/min"</strong>
      "."
    </p>
  }
  <p class="hint nudge">
    "Cycles in the {seconds} s loop: {asked_cycles(ripple.tempo, pace, seconds)} asked for, "
    <strong>"{rhythm.cycles_per_loop(ripple.tempo, pace, seconds)}"</strong>
    " used."
  </p>
  <div class="row">
    <label>
      <input
        type="checkbox"
        role="switch"
        checked={ripple.is_on}
        on.change={change_chosen(it => it.is_on = checked)}
      />
      "Rippling"
    </label>
    <button class="ghost small end" on.click={sources.remove_chosen()}>
      <Icon name={icons.trash_2}/>"Remove"
    </button>
  </div>
}
