// The tiles, and the picture's shape.
import ./controls { Choice }
import ../pool/scene { Glaze, Shape, TileSize }
import ../studio

pub view FloorPanel() {
  scene = studio.scene

  <div class="glazes" role="group" aria-label="Glaze">
    for glaze in Glaze.all {
      <button
        class="plain"
        aria-label="{glaze.label} glaze"
        aria-pressed={glaze == scene.glaze}
        on.click={studio.change(it => it.glaze = glaze)}
      >
        <Swatch glaze={glaze}/>
        {glaze.label}
      </button>
    }
  </div>
  <Choice
    label="Tiles"
    options={TileSize.all.map(size => size.label)}
    chosen={Int(scene.tile_size)}
    on.choose={studio.change(it => it.tile_size = TileSize.all[value])}
  />
  <Choice
    label="Screen"
    options={Shape.all.map(shape => shape.label)}
    chosen={Int(scene.shape)}
    on.choose={studio.change(it => it.shape = Shape.all[value])}
  />
}

view Swatch(glaze: Glaze) {
  <svg viewBox="0 0 21 21" aria-hidden="true">
    for at, hex in [glaze.pale, glaze.deep, glaze.lane else glaze.deep, glaze.lane else glaze.pale]
        key at {
      <rect
        x={at % 2 * 11}
        y={at / 2 * 11}
        width="10"
        height="10"
        rx="1"
        fill="rgb({hex >> 16} {(hex >> 8) & 255} {hex & 255})"
      />
    }
  </svg>
}
