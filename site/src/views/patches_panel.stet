// The list of quiet patches, and the settings of the one that's chosen.
import icons { Icon }
import ./controls { Slider }
import ../placing
import ../pool/patch { Patch, Spot, most_patches, shortest_side }
import ../pool/readability { readable }
import ../selection
import ../studio

pub view PatchesPanel() {
  <div class="spots">
    for spot in Spot.all {
      <button
        class="small"
        aria-label="Add {spot.label}"
        disabled={placing.is_full}
        on.click={placing.add(spot)}
      >
        <Icon name={icons.plus}/>{spot.label}
      </button>
    }
  </div>
  if placing.is_full {
    <p class="hint" role="status">
      "A picture holds {most_patches} patches. Remove one to add another."
    </p>
  }
  if studio.scene.patches.get(selection.patch) is some(patch) {
    <div class="numbers">
      for index in 0..studio.scene.patches.size {
        <button
          class="pick"
          aria-label="Patch {index + 1}"
          aria-pressed={index == selection.patch}
          on.click={selection.choose(:patches, index)}
        >
          "{index + 1}"
        </button>
      }
      <button class="ghost small end" on.click={selection.remove(:patches)}>
        <Icon name={icons.trash_2}/>"Remove"
      </button>
    </div>
    <Settings patch={patch}/>
    if placing.contrast is some(tenths) { <Readability tenths={tenths}/> }
    <p class="hint" id="patch-keys">
      "Drag the outline or its dots. Arrow keys move it, and with Shift they resize it."
    </p>
  } else {
    <p class="hint">"A quiet patch keeps the floor calm behind your icons, clock or dock."</p>
  }
}

view Settings(patch: Patch) {
  <PatchSlider
    label="Left"
    amount={patch.left}
    most={100 - patch.width}
    set={(it, to) => it = it.pulled(:body, to - it.left, 0)}
  />
  <PatchSlider
    label="Top"
    amount={patch.top}
    most={100 - patch.height}
    set={(it, to) => it = it.pulled(:body, 0, to - it.top)}
  />
  <PatchSlider
    label="Width"
    amount={patch.width}
    least={shortest_side}
    most={100 - patch.left}
    set={(it, to) => it = it.pulled(:east, to - it.width, 0)}
  />
  <PatchSlider
    label="Height"
    amount={patch.height}
    least={shortest_side}
    most={100 - patch.top}
    set={(it, to) => it = it.pulled(:south, 0, to - it.height)}
  />
  <PatchSlider
    label="Soft edge"
    unit=" cm"
    amount={patch.edge}
    least={5}
    most={40}
    set={(it, to) => it.edge = to}
  />
  <PatchSlider label="Darkening" amount={patch.darkening} set={(it, to) => it.darkening = to}/>
}

view Readability(tenths: Int) {
  <p class="readability" role="status">
    "White text's contrast "
    <strong class.poor={tenths < readable}>"{tenths / 10}.{tenths % 10}"</strong>
  </p>
  <button on.click={placing.make_readable()}>"Make white text readable"</button>
}

view PatchSlider(
  label: Str,
  unit: Str = "%",
  amount: Int,
  least: Int = 0,
  most: Int = 100,
  set: fn(edit Patch, Int),
) {
  <Slider
    label={label}
    shown="{amount}{unit}"
    amount={amount}
    least={least}
    most={most}
    set={(scene, to) => selection.edit_patch(edit scene, patch => set(edit patch, to))}
  />
}
