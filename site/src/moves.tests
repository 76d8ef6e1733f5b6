// Things that someone can do to the page, as values, so that a test can list them or draw them.
import test_tabs { BrowserTab }
import ./helpers { link_to }
import ./pool/scene { Scene }

pub type Move =
  | open_link(Scene)
  | open_broken_link
  | undo
  | redo
  | back
  | forward
  | reload
  | reopen
  | click(Text)
  | scrub
  | open_and_cancel_save

// Undo and Redo go by their keys, which can be pressed with nothing to undo, unless `uses_toolbar`.
pub fn Move.make(self, tab: BrowserTab, uses_toolbar: Bool = false) {
  match self {
    :open_link(scene) => tab.visit(link_to(scene))
    :open_broken_link => tab.visit("/#pool=eyJy")
    :undo => if uses_toolbar { tab.click("Undo") } else { tab.press("ctrl+z") }
    :redo => if uses_toolbar { tab.click("Redo") } else { tab.press("ctrl+shift+z") }
    :back => tab.back()
    :forward => tab.forward()
    :reload => tab.reload()
    :reopen => for address in ["/?elsewhere", "/"] { tab.visit(address) }
    :click(button) => tab.click(button)
    :scrub => tab.type("Frame", "9")
    :open_and_cancel_save => for button in ["Save…", "Cancel"] { tab.click(button) }
  }
}
