// Shares a scene as the part of an address that follows its #.
import browser
import codec
import json
import router
import widgets/toasts
import ./pool/scene { Scene }
import ./studio

const prefix = "pool="

pub action copy_link() {
  skip if running

  (page, _) = window.location.href.cut('#')
  if await Clipboard.write("{page}#{prefix}{write_scene(studio.scene)}") {
    toasts.show("Copied a link to this pool.", kind: :success)
  } else {
    toasts.show("This browser wouldn't copy the link.", kind: :error)
  }
}

fn write_scene(scene: Scene) -> Text { codec.base64(json.encode(scene)) }

fn read_scene(code: Str) -> Scene? {
  bytes = try codec.from_base64(code)
  json.try_decode<Scene>(try bytes.utf8())
}

task open_link {
  restart on router.url

  fragment = router.fragment()
  code = fragment.strip_prefix(prefix) else return
  if read_scene(code) is some(shared) {
    studio.look_at(shared)

    // While the pool is unchanged, only its address can bring it back after a reload.
    await until studio.scene != shared
  } else {
    toasts.show("That link is incomplete, so its pool couldn't be opened.", kind: :error)
  }

  // Otherwise a reload would open the link again, over any changes.
  router.replace("#")
}

test "every pool comes back from its link" (scene: Scene) {
  expect read_scene(write_scene(scene)) == scene
}
