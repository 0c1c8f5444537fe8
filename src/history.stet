// Undo and redo. It keeps the changes and replays them, since a copy of the design for each step
// would take memory in proportion to the square of the cells painted.
import ./design { Change, Design, is_changed, one_result }

pub type History {
  start: Design,
  done: List<Change> = [],
  undone: List<Change> = [],
  pub readonly design: Design,
  // The copies that aren't kept, for the proofs: the design before each change that's done, and
  // the design after each that's undone. The nearest is last.
  pub readonly earlier: ProofOnly<List<Design>> = proof_only([]),
  pub readonly later: ProofOnly<List<Design>> = proof_only([]),
}
  claim @earlier.size == @done.size and @later.size == @undone.size
  claim nth(@earlier, @design, 0) == @start
  claim every at in 0..@done.size {
    is_changed(@earlier[at], nth(@earlier, @design, at + 1), @done[at])
  }
  claim every at in 0..@undone.size {
    is_changed(nth(@later, @design, at + 1), @later[at], @undone[at])
  }

// One of the designs that lead up to the current one, or else that one.
spec fn nth(designs: [Design], current: Design, at: Int) -> Design {
  if 0 <= at < designs.size { designs[at] } else { current }
}

// A design that differs puts the one before it next in line for undo, and ends what can be redone.
pub spec fn is_recorded(before: History, after: History) -> Bool {
  if after.design == before.design {
    after.earlier == before.earlier and after.later == before.later
  } else {
    after.earlier == before.earlier + [before.design] and after.later.is_empty()
  }
}

// The design is exactly the one before the last change, if there was one.
pub spec fn is_undone(before: History, after: History) -> Bool {
  if before.earlier.is_empty() {
    after.design == before.design and after.earlier.is_empty() and after.later == before.later
  } else {
    after.earlier + [after.design] == before.earlier
      and after.later == before.later + [before.design]
  }
}

// The design is exactly the one before the last undo, if that can still be redone.
pub spec fn is_redone(before: History, after: History) -> Bool {
  if before.later.is_empty() {
    after.design == before.design and after.later.is_empty() and after.earlier == before.earlier
  } else {
    after.later + [after.design] == before.later
      and after.earlier == before.earlier + [before.design]
  }
}

pub fn History.new(design: Design) -> History {
  claim result.design == design and result.earlier.is_empty() and result.later.is_empty()

  History { start: design, design }
}

// A change that makes no difference isn't recorded, so it's never a step to undo.
pub fn History.apply(edit self, change: Change) {
  claim is_changed(old @design, @design, change)
  claim is_recorded(old self, self)

  before = copy @design
  @design.apply(change)
  if @design == before { return }
  @done.push(change)
  @undone.clear()
  (@earlier, @later) = (proof_only(@earlier + [before]), proof_only([]))
}

// Returns false if there's nothing to undo.
pub fn History.undo(edit self) -> Bool {
  claim is_undone(old self, self) and result == not (old @earlier).is_empty()

  @undone.push(@done.pop() else return false)
  @later = proof_only(@later + [@design])
  @design = @start
  for at, change in @done {
    invariant @design == @earlier[at]

    @design.apply(change)
    proof one_result(@earlier[at], change, @design, @earlier[at + 1])
  }

  @earlier = proof_only(@earlier[..@done.size])
  true
}

// Returns false if there's nothing to redo.
pub fn History.redo(edit self) -> Bool {
  claim is_redone(old self, self) and result == not (old @later).is_empty()

  change = @undone.pop() else return false
  @earlier = proof_only(@earlier + [@design])
  @design.apply(change)
  proof one_result(old @design, change, @design, @later[@undone.size])
  @later = proof_only(@later[..@undone.size])
  @done.push(change)
  true
}
