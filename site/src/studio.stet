// The scene that's being worked on, and its history. A gesture, such as a drag, is any number of
// calls of `adjust` and then one of `commit`, and Undo takes it back as one step.
import storage
import extra/undo { History }
import ./pool/presets { Preset }
import ./pool/scene { Scene }

live saved = storage.slot("scene", Preset.lagoon.scene())

pub var scene = @saved.value
var committed = @scene
var history = History<Scene>.new()

// This goes up at the end of every gesture, so a drag can tell that something has interrupted it.
pub var gesture = 0

pub live can_undo = @history.can_undo() or @scene != @committed
pub live can_redo = @history.can_redo()

pub fn adjust(make_change: fn(edit Scene)) {
  var changed = copy @scene
  make_change(edit changed)
  @scene = changed
}

pub fn commit() {
  if @scene != @committed { @history.record(@committed) }
  settle()
}

pub fn change(make_change: fn(edit Scene)) {
  commit()
  adjust(make_change)
  commit()
}

// Abandons the gesture that's under way.
pub fn revert() {
  @scene = @committed
  settle()
}

pub fn undo() {
  commit()
  @history.undo(edit @scene)
  settle()
}

pub fn redo() {
  commit()
  @history.redo(edit @scene)
  settle()
}

fn settle() {
  @gesture += 1
  if @scene != @committed { @saved.set(@scene) }
  @committed = @scene
}
