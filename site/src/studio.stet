// The scene that's being worked on, and its history. A gesture, such as a drag, is any number of
// calls of `adjust` and then one of `commit`, and Undo takes it back as one step.
import extra/undo { History }
import ./memory
import ./pool/scene { Scene }

// A step of the history. `is_link` marks a link's unchanged pool. Only a step that `is_change`
// touches the remembered pool, as it's taken, undone or redone.
data Version { scene: Scene, is_link: Bool = false, is_change: Bool = false }

pub var scene = memory.pool
var committed = Version { scene: @scene }
var history = History<Version>.new()

// What `commit` would keep. It's the scene without the slides that fingers have yet to finish.
var intended = @scene
var fingers = 0
pub live is_tentative = @scene != @intended

// This goes up at the end of every gesture, so a drag can tell that something has interrupted it.
pub var gesture = 0

// This goes up whenever a link is opened or left, which Undo and Redo can do too.
pub var visit = 0

// The link's pool, for as long as it's unchanged.
pub live linked: Scene? = if @committed.is_link { @committed.scene } else { none }

// The scene without the gesture that's under way, which may yet come to nothing.
pub live settled = @committed.scene

pub live can_undo = @history.can_undo() or @scene != @committed.scene
pub live can_redo = @history.can_redo()

pub fn adjust(make_change: fn(edit Scene)) {
  var shown = copy @scene, kept = copy @intended
  make_change(edit shown)
  make_change(edit kept)
  @scene = shown
  @intended = kept
}

// Shows what `slide` adjusts while a finger is on a slider, and keeps none of it.
pub fn preview(slide: fn()) {
  kept = copy @intended
  slide()
  @intended = kept
}

pub fn add_finger() { @fingers += 1 }

pub fn remove_finger() {
  @fingers -= 1
  if @fingers == 0 { @scene = @intended }
}

pub fn commit() {
  shown = copy @scene
  if @intended != @committed.scene { memory.keep(@intended, @committed.is_link) }
  step_to(Version { scene: @intended, is_change: true })
  @scene = shown
}

pub fn change(make_change: fn(edit Scene)) {
  commit()
  adjust(make_change)
  commit()
}

// Makes a change as a step of its own, before the gesture that's under way, which then goes on.
pub fn change_beneath(make_change: fn(edit Scene)) {
  (shown, kept, number) = (copy @scene, copy @intended, @gesture)
  revert()
  change(make_change)
  @scene = shown
  @intended = kept
  @gesture = number
  adjust(make_change)
}

// Shows someone else's pool, which isn't remembered unless it's changed.
pub fn look_at(shared: Scene) {
  commit()
  go_to(shared, is_link: true)
}

// Shows the remembered pool in place of a link's unchanged one.
pub fn leave_link() {
  commit()
  memory.catch_up()
  if @committed.is_link { go_to(memory.pool, is_link: false) }
}

fn go_to(next: Scene, is_link: Bool) {
  step_to(Version { scene: next })
  @committed.is_link = is_link
  @visit += 1
}

// Abandons the gesture that's under way.
pub fn revert() { settle(copy @committed) }

pub fn undo() {
  if @is_tentative { return revert() }
  commit()
  var earlier = copy @committed
  if not @history.undo(edit earlier) { return }
  if @committed.is_change {
    if earlier.is_link { memory.put_back() } else { memory.keep(earlier.scene, false) }
  }

  if @committed.is_link or not @committed.is_change { @visit += 1 }
  settle(earlier)
}

pub fn redo() {
  commit()
  var later = copy @committed
  if not @history.redo(edit later) { return }
  if later.is_change { memory.keep(later.scene, @committed.is_link) } else { @visit += 1 }
  settle(later)
}

fn step_to(next: Version) {
  if next.scene == @committed.scene { return revert() }
  @history.record(@committed)
  settle(next)
}

fn settle(version: Version) {
  @gesture += 1
  @committed = version
  @scene = version.scene
  @intended = version.scene
}
