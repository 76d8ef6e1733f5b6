// The scene that's being worked on. A gesture, such as a drag, is any number of calls of `adjust`
// and then one of `commit`, which makes it one step of the history.
import ./history
import ./pool/scene { Scene }
import ./preview

// The history's current step, with the gesture that's under way. This is what `commit` would keep.
var intended = history.scene

// What the page shows. It's tentative while a finger is trying out some other scene.
pub live scene = preview.scene else @intended
pub live is_tentative = @scene != @intended

var gestures_ended = 0

pub live can_undo = history.can_undo or @scene != history.scene

// Nothing has been done since the page was loaded, not even something that was then undone.
pub live is_untouched = @gestures_ended == 0 and not @can_undo

// Lets a drag tell that something has interrupted it.
pub type Gesture { number: Int }

// Ends any gesture that's under way, and begins another.
pub fn begin_gesture() -> Gesture {
  commit()
  Gesture { number: @gestures_ended }
}

pub fn Gesture.is_under_way(self) -> Bool { @number == studio.gestures_ended }

pub fn adjust(make_change: fn(edit Scene)) {
  var adjusted = copy @intended
  make_change(edit adjusted)
  preview.follow(make_change)
  @intended = adjusted
}

pub fn commit() {
  history.change_to(@intended)
  @gestures_ended += 1
}

// Abandons the gesture that's under way and any preview, to show the history's current step.
pub fn revert() {
  @intended = history.scene
  preview.discard()
  @gestures_ended += 1
}

pub fn change(make_change: fn(edit Scene)) {
  commit()
  adjust(make_change)
  commit()
}

// Makes a change as a step of its own, before the gesture that's under way, which then goes on.
pub fn change_beneath(make_change: fn(edit Scene)) {
  var beneath = copy history.scene
  make_change(edit beneath)
  history.change_to(beneath)
  adjust(make_change)
}

// Shows someone else's pool, which isn't remembered unless it's changed.
pub fn open_link(shared: Scene) {
  commit()
  history.open_link(shared)
  revert()
}

pub fn leave_link() {
  commit()
  if history.leave_link() { revert() }
}

pub fn undo() {
  // While a finger is trying out a slider, Undo takes back no step.
  if @is_tentative { return revert() }
  commit()
  history.undo()
  revert()
}

pub fn redo() {
  commit()
  if history.redo() { revert() }
}
