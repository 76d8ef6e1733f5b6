// Lets the pool fill the screen, with nothing over it. Where a browser won't allow that, as on an
// iPhone, it fills the window.
import browser

pub var is_on = false

pub action set(is_wanted: Bool) {
  overlap if running

  @is_on = is_wanted
  if is_wanted and document.supports("exitFullscreen") {
    await document.document_element.request_fullscreen() catch _ {}
  }

  // Someone may have changed their mind while the browser was on its way.
  if not @is_on and document.fullscreen_element is not none {
    await document.exit_fullscreen() catch _ {}
  }
}

// The browser takes Escape for itself.
task follow_browser {
  document.on_fullscreenchange(_ => if document.fullscreen_element is none { @is_on = false })
}
