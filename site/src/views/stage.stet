// The pool itself.
import browser
import ../player
import ../studio

pub view Stage() {
  shape = studio.scene.shape

  <div class="stage" style.--ratio={F64(shape.width) / F64(shape.height)}>
    <div class="pool">
      <canvas
        role="img"
        aria-label="Light on the pool floor"
        on.mount={await player.show_on(element)}
      ></canvas>
      if player.has_failed {
        <p class="notice" role="alert">"The pool couldn't be drawn. Try reloading the page."</p>
      }
    </div>
  </div>
}
