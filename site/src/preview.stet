// What fingers are trying out on sliders. It's shown but never kept, since a touch may yet turn out
// to be a scroll.
import ./pool/scene { Scene }
import ./studio

// The studio's scene with the fingers' slides on top, or none if there aren't any.
pub var scene: Scene? = none
var fingers = 0

pub fn add_finger() { @fingers += 1 }

pub fn remove_finger() {
  @fingers -= 1
  if @fingers == 0 { discard() }
}

pub fn try_out(make_change: fn(edit Scene)) {
  var tried = copy studio.scene
  make_change(edit tried)
  @scene = tried
}

// A change that's made by other means has to show through the preview.
pub fn follow(make_change: fn(edit Scene)) {
  if @scene is not none { try_out(make_change) }
}

pub fn discard() { @scene = none }
