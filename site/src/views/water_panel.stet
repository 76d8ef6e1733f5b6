// The pool's depth and the sun's angle.
import ./controls { Slider }
import ../studio

pub view WaterPanel() {
  scene = studio.scene

  <section class="panel">
    <h2>"Sun and water"</h2>
    <Slider
      label="Sun height"
      shown="{scene.sun_height}°"
      amount={scene.sun_height}
      least={30}
      most={90}
      on.slide={studio.adjust(it => it.sun_height = value)}
    />
    <Slider
      label="Sun bearing"
      shown="{scene.sun_direction}°"
      amount={scene.sun_direction}
      least={0}
      most={359}
      on.slide={studio.adjust(it => it.sun_direction = value)}
    />
    <Slider
      label="Depth"
      shown="{scene.depth} cm"
      amount={scene.depth}
      least={20}
      most={300}
      step={5}
      on.slide={studio.adjust(it => it.depth = value)}
    />
  </section>
}
