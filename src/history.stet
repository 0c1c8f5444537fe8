// Undo and redo. It keeps the changes and replays them, since a copy of the design for each step
// would take memory in proportion to the square of the cells painted.
import ./design { Change, Design, is_changed }

pub type History {
  start: Design,
  done: List<Change> = [],
  undone: List<Change> = [],
  pub readonly design: Design,
}

pub fn History.new(design: Design) -> History { History { start: design, design } }

// A change that makes no difference isn't recorded, so it's never a step to undo.
pub fn History.apply(edit self, change: Change) {
  claim is_changed(old @design, @design, change)

  before = copy @design
  @design.apply(change)
  if @design == before { return }
  @done.push(change)
  @undone.clear()
}

// Returns false if there's nothing to undo.
pub fn History.undo(edit self) -> Bool {
  @undone.push(@done.pop() else return false)
  @design = @start
  for change in @done { @design.apply(change) }
  true
}

// Returns false if there's nothing to redo.
pub fn History.redo(edit self) -> Bool {
  change = @undone.pop() else return false
  @design.apply(change)
  @done.push(change)
  true
}
