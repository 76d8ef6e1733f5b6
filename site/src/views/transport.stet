// The controls for playing the loop, and the light meter.
import icons { Icon }
import widgets/menus
import ../player
import ../pool/picture { Meter }
import ../pool/rhythm { frames_per_second }
import ../studio

const explanation = "The light on the floor, compared with calm water"

pub view Transport() {
  <div class="transport">
    <button
      class="icon"
      aria-label={if player.is_playing { "Pause" } else { "Play" }}
      on.click={player.toggle()}
    >
      <Icon name={if player.is_playing { icons.pause } else { icons.play }}/>
    </button>
    <input
      type="range"
      aria-label="Frame"
      min="0"
      max={player.frame_count - 1}
      value={Int(player.frame)}
      on.input={player.seek(value)}
    />
    <span class="clock">
      "{(F64(player.frame) / F64(frames_per_second)).to_fixed(1)} / {studio.scene.seconds} s"
    </span>
    if player.meter is some(meter) { <LightMeter meter={meter}/> }
  </div>
}

view LightMeter(meter: Meter) {
  <div class="meter" role="group" aria-label={explanation}>
    <dl>
      <div><dt>"Darkest"</dt><dd>"{meter.darkest.to_fixed(2)}×"</dd></div>
      <div><dt>"Average"</dt><dd>"{meter.average.to_fixed(2)}×"</dd></div>
      <div><dt>"Brightest"</dt><dd>"{meter.brightest.to_fixed(1)}×"</dd></div>
    </dl>

    // A finger can't bring up a tooltip, so a press shows the same words.
    <menus.Popover
      class="ghost explain"
      aria-label="About the meter"
      data-tip={explanation}
      popup_label="About the meter"
    >
      view label() { <Icon name={icons.info}/> }
      {explanation}
    </menus.Popover>
  </div>
}
