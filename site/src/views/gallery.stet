// A row of pools to start from.
import browser
import ../painter { Shot }
import ../pool/presets { Preset }
import ../pool/scene { Scene }
import ../studio

pub view Gallery() {
  <div class="gallery" role="group" aria-label="Pools to start from">
    for preset in Preset.all {
      // The shape and the patches belong to the person's screen, so a preset leaves them alone.
      scene = Scene { ..preset.scene(), shape: studio.scene.shape, patches: studio.scene.patches }

      <button
        class="plain"
        aria-pressed={scene == studio.scene}
        on.click={studio.change(it => it = scene)}
      >
        <canvas
          width="320"
          height="180"
          aria-hidden="true"
          on.mount={await draw_thumbnail(element, preset)}
        ></canvas>
        {preset.label}
      </button>
    }
  </div>
}

fn draw_thumbnail(canvas: HTMLCanvasElement, preset: Preset) {
  painting = await painter.paint(Shot { scene: preset.scene(), frame: 0, zoom: 2 }) else return
  _ = painting.put_on(canvas)
}
