// A patch's outline on the pool, by which it's chosen, moved and resized.
import ../handling
import ../placing
import ../pool/patch { Handle, Patch }
import ../selection

pub view Outline(index: Int, patch: Patch) {
  <div
    class="outline"
    class.chosen={index == selection.patch}
    style.left="{patch.left}%"
    style.top="{patch.top}%"
    style.width="{patch.width}%"
    style.height="{patch.height}%"
  >
    // With its own `on.pointermove`, each part follows a pointer that has left the picture.
    <button
      class="plain"
      aria-label="Move patch {index + 1}"
      aria-describedby="patch-keys"
      on.focus={selection.choose(:patches, index)}
      on.blur={placing.end_nudge()}
      on.pointerdown={handling.grab(:patches, index, event)}
      on.pointermove={}
      on.keydown={handling.press(:patches, index, event)}
      on.keyup={placing.end_nudge()}
    >
      <span class="tag">"{index + 1}"</span>
      if index == selection.patch {
        for handle in Handle.all {
          if handle == :body { continue }
          <span
            class="handle {handle.name} across-{handle.across.name} down-{handle.down.name}"
            role="presentation"
            on.pointerdown={
              event.stop_propagation()
              handling.grab(:patches, index, event, handle: handle)
            }
            on.pointermove={}
          ></span>
        }
      }
    </button>
  </div>
}
