// The pool itself, with a marker for each source of ripples, or else an outline for each patch.
import browser
import ./outline { Outline }
import ./sidebar
import ../full_screen
import ../handling
import ../player
import ../pool/scene { Ripple }
import ../selection
import ../sources
import ../studio

pub view Stage() {
  shape = studio.scene.shape

  <div class="stage" style.--ratio={F64(shape.width) / F64(shape.height)}>
    <div
      class="pool"
      class.filling={full_screen.is_on}
      class.on-patches={sidebar.is_on_patches}
      on.pointermove={handling.drag(event)}
      on.pointerup={handling.release(event)}
      on.pointercancel={handling.cancel_drag(event)}
    >
      // From the keyboard, the sidebar's button adds a ripple.
      <div class="water" role="presentation" on.click={add_at(event)}>
        <canvas
          role="img"
          aria-label="Light on the pool floor"
          on.mount={await player.show_on(element)}
        ></canvas>
      </div>
      if full_screen.is_on {
        <button
          class="plain leave"
          aria-label="Back to the controls"
          autofocus
          on.click={full_screen.set(false)}
        >
          <span class="notice">"Click anywhere to go back."</span>
        </button>
      } else {
        <Overlay/>
      }
    </div>
  </div>
}

fn add_at(event: PointerEvent) {
  // A press that misses a patch mustn't add a ripple.
  if sidebar.is_on_patches { return }
  sources.add_at(event)
  focus_chosen()
}

// This sends the keys to the chosen ripple. On a phone, a plain focus would scroll to the top.
action focus_chosen() {
  restart if running

  await next_draw()
  if document.query_selector(".marker.chosen") is some(marker) {
    marker.focus(prevent_scroll: true)
  }
}

view Overlay() {
  if sidebar.is_on_patches {
    for index, patch in studio.scene.patches key index {
      <Outline index={index} patch={patch}/>
    }
  } else {
    for index, ripple in studio.scene.ripples key index {
      <Marker index={index} ripple={ripple}/>
    }
  }
  if player.has_failed {
    <p class="notice" role="alert">"The pool couldn't be drawn. Try reloading the page."</p>
  } else if not sidebar.is_on_patches {
    <Advice/>
  }
}

view Advice() {
  if studio.scene.is_calm() {
    <p class="notice">"Calm water lights the floor evenly. Click it to start a ripple."</p>
  } else if studio.is_untouched {
    <p class="notice wide-only">"Click the water to add a ripple, or drag a number to move one."</p>
  }
}

view Marker(index: Int, ripple: Ripple) {
  // With its own `on.pointermove`, the marker follows a pointer that has left the picture.
  <button
    class="marker plain"
    class.chosen={index == selection.ripple}
    class.off={not ripple.is_on}
    style.left="{F64(ripple.x) / 10.0}%"
    style.top="{F64(ripple.y) / 10.0}%"
    aria-label="Move ripple {index + 1}"
    on.focus={selection.choose(:ripples, index)}
    on.pointerdown={handling.grab(:ripples, index, event)}
    on.pointermove={}
    on.keydown={handling.press(:ripples, index, event)}
  >
    "{index + 1}"
    if ripple.kind == :swell {
      <span class="heading" style.rotate="{ripple.heading}deg"></span>
    }
  </button>
}
