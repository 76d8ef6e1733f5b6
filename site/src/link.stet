// Shares a scene as the part of an address that follows its #.
import browser
import codec
import json
import router
import tasks
import widgets/toasts
import ./history
import ./pool/scene { Scene }
import ./studio

const prefix = "pool="

var page_address = ""
pub live url = "{@page_address}#{prefix}{write_scene(studio.scene)}"

// The link is shown, to be copied by hand, unless the clipboard took it.
pub var is_shown = false

pub fn dismiss() { @is_shown = false }

pub action copy_link() {
  skip if running

  @page_address = window.location.href.cut('#').0

  // A browser whose clipboard is switched off may throw, which is a panic here.
  is_copied = await tasks.isolated(() => await try_to_copy()) catch _ { false }
  if is_copied {
    toasts.show("Copied a link to this pool.", kind: :success)
  } else {
    @is_shown = true
  }
}

fn try_to_copy() -> Bool {
  is_written = await Clipboard.write(@url)

  // With no clipboard, that tries an older way of copying, which may claim to work when it hasn't.
  is_written and navigator.supports("clipboard") and navigator.clipboard.supports("writeText")
}

fn write_scene(scene: Scene) -> Text { codec.base64(json.encode(scene)) }

fn read_scene(code: Str) -> Scene? {
  bytes = try codec.from_base64(code)
  json.try_decode<Scene>(try bytes.utf8())
}

task open_link {
  restart on router.url

  fragment = router.fragment()
  code = fragment.strip_prefix(prefix) else return
  if read_scene(code) is some(shared) {
    studio.open_link(shared)

    // While the pool is unchanged, only its address can bring it back after a reload.
    await until history.scene != shared
  } else {
    toasts.show("That link is incomplete, so its pool couldn't be opened.", kind: :error)
  }

  // Otherwise a reload would open the link again, over any changes.
  router.replace("#")
}

// Back and Forward can go between two plain addresses that are just alike, so this hears the move.
task leave_link {
  loop {
    await Window.wait_for(["popstate"])

    // A broken link's address has been cleared by now, but that isn't a way of leaving.
    if router.arrival == :replaced { continue }
    if not router.fragment().starts_with(prefix) { studio.leave_link() }
  }
}

test "every pool comes back from its link" (scene: Scene) {
  expect read_scene(write_scene(scene)) == scene
}
