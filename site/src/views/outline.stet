// A patch's outline on the pool, by which it's chosen, moved and resized.
import ../placing
import ../pool/patch { Handle, Patch }
import ../studio

pub view Outline(index: Int, patch: Patch) {
  <div
    class="outline"
    class.chosen={index == placing.chosen}
    style.left="{patch.left}%"
    style.top="{patch.top}%"
    style.width="{patch.width}%"
    style.height="{patch.height}%"
  >
    // With its own `on.pointermove`, each part follows a pointer that has left the picture.
    <button
      class="plain"
      aria-label="Move patch {index + 1}"
      aria-describedby="patch-keys"
      on.focus={placing.choose(index)}
      on.blur={placing.end_nudge()}
      on.pointerdown={placing.grab(index, :body, event)}
      on.pointermove={}
      on.keydown={press(index, event)}
      on.keyup={placing.end_nudge()}
    >
      <span class="tag">"{index + 1}"</span>
      if index == placing.chosen {
        for handle in Handle.all {
          if handle == :body { continue }
          <span
            class="handle {handle.name} across-{handle.across.name} down-{handle.down.name}"
            role="presentation"
            on.pointerdown={
              event.stop_propagation()
              placing.grab(index, handle, event)
            }
            on.pointermove={}
          ></span>
        }
      }
    </button>
  </div>
}

fn press(index: Int, event: KeyEvent) {
  placing.choose(index)
  handle: Handle = if event.shift { :southeast } else { :body }
  match event.key {
    "ArrowLeft" => placing.nudge(handle, -1, 0)
    "ArrowRight" => placing.nudge(handle, 1, 0)
    "ArrowUp" => placing.nudge(handle, 0, -1)
    "ArrowDown" => placing.nudge(handle, 0, 1)
    "Delete" | "Backspace" if not event.repeat => placing.remove_chosen()
    "Escape" => return studio.revert()
    else => return
  }

  event.prevent_default()
}
