// The steps that Undo and Redo go through, and what each of them does to the remembered pool.
import extra/undo { History }
import ./memory
import ./pool/scene { Scene }

// A link's pool is only being looked at. A change to it leads to a pool of one's own.
type Owner = own | link

// What led to a step from the one before. A `visit` is the opening or leaving of a link, and never
// touches the remembered pool, even as it's undone or redone.
type Cause = change | visit

data Step { scene: Scene, owner: Owner, cause: Cause }

var current = Step { scene: memory.pool, owner: :own, cause: :visit }
var steps = History<Step>.new()

// This goes up whenever a link is opened or left, which Undo and Redo can do too.
var visits = 0

// The scene without the gesture that's under way, which may yet come to nothing.
pub live scene = @current.scene
pub live can_undo = @steps.can_undo()
pub live can_redo = @steps.can_redo()

// Takes a step to this scene and remembers it, unless it's the current one.
pub fn change_to(next: Scene) {
  if next == @scene { return }
  @steps.record(@current)
  go_forward(Step { scene: next, owner: :own, cause: :change })
}

pub fn open_link(shared: Scene) { visit(shared, :link) }

// Goes from a link's unchanged pool to the remembered one. Returns false on a pool of one's own.
pub fn leave_link() -> Bool {
  memory.catch_up()
  if @current.owner == :own { return false }
  visit(memory.pool, :own)
  true
}

fn visit(next: Scene, owner: Owner) {
  if next == @scene {
    // There'd be nothing for Undo to take back, so the current step just changes hands.
    @current.owner = owner
    @visits += 1
  } else {
    @steps.record(@current)
    go_forward(Step { scene: next, owner, cause: :visit })
  }
}

pub fn undo() {
  var earlier = copy @current
  if @steps.undo(edit earlier) { go_back(earlier) }
}

// Returns false if there's nothing to redo.
pub fn redo() -> Bool {
  var later = copy @current
  if not @steps.redo(edit later) { return false }
  go_forward(later)
  true
}

fn go_forward(later: Step) {
  match (later.cause, @current.owner) {
    (:change, :own) => memory.keep(later.scene)
    (:change, :link) => memory.keep_until_put_back(later.scene)
    (:visit, _) => @visits += 1
  }

  @current = later
}

fn go_back(earlier: Step) {
  match (@current.cause, earlier.owner) {
    (:change, :own) => memory.keep(earlier.scene)
    (:change, :link) => memory.put_back()
    (:visit, _) => {}
  }

  // A change's step is a link's too, if that link was opened while its pool was already showing.
  if @current.cause == :visit or @current.owner == :link { @visits += 1 }
  @current = earlier
}

// Which pool is being worked on, whatever is changed in it. Two pools may have the same water.
pub type Identity { visits: Int, link: Scene? }

pub live identity = Identity {
  visits: @visits,
  link: if @current.owner == :link { @scene } else { none },
}

// A pool stops being current when a link is opened or left, and while it's undone back to a link's
// that it wasn't at the time.
pub fn Identity.is_current(self) -> Bool {
  now = history.identity
  now.visits == @visits and (now.link is none or now.link == @link)
}
