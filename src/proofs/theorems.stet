// Theorems about several steps in a row. Nothing calls them, and `stet prove` proves that each
// returns true for every input. They're public functions and not lemmas, since a lemma can't call a
// method that edits.
import ../design { Change, Design }
import ../grid { Spot }
import ../history { History }
import ../opening { Opening }
import ../symmetry { Symmetry }

// Trying a symmetry and going back gives exactly the design that there was.
pub fn theorem_symmetry_is_reversible(design: Design, symmetry: Symmetry) -> Bool {
  claim result

  var tried = copy design
  tried.apply(:set_symmetry(symmetry))
  tried.apply(:set_symmetry(design.symmetry))
  tried == design
}

// Adding a new opening, and removing it from any of its spots, gives exactly the design that there
// was.
pub fn theorem_opening_is_reversible(design: Design, opening: Opening, spot: Spot) -> Bool {
  require design.has_room_for(opening), not design.openings.has(opening), opening.has(spot)
  claim result

  var tried = copy design
  tried.apply(:add_opening(opening))
  tried.apply(:remove_opening(spot))
  tried == design
}

// Whatever came before, undo takes a change back exactly, and redo brings it again.
pub fn theorem_undo_and_redo_are_exact(history: History, change: Change) -> Bool {
  claim result

  var tried = copy history
  tried.apply(change)
  changed = copy tried.design
  if changed == history.design { return true }
  tried.undo() and tried.design == history.design and tried.redo() and tried.design == changed
}
