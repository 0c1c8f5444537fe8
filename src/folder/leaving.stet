// Looks the folder over for quitting, and leaves the draft as src/quitting.stet decides.
import json
import ../design { Design }
import ../draft { Draft }
import ../quitting { DraftStep, FolderState, Situation }
import ./disk { Failure, design_file, draft_file, read_if_present, readable_contents }
import ./drafts
import ./memory { Remembered }
import ./reservation { Reserved }

// Looks for the screen's design in the folder as it is now.
pub fn situation(folder: Path, design: Design, has_unsaved_changes: Bool) -> Situation {
  claim never uses files except [files.read]

  found = readable_contents(draft_file(folder))
  has_own_draft = found is some(contents) and Reserved.owns(contents)
  restored = if found is some(contents) { Remembered.before_failed_saves(contents) } else { none }

  // A large draft is slow to decode, so the same one isn't decoded twice.
  is_in_draft = design_in(found) == design
  is_in_restored_draft = if restored == found { is_in_draft } else { design_in(restored) == design }
  Situation {
    folder: state_of(folder, has_own_draft),
    has_unsaved_changes,
    has_own_draft,
    is_in_draft,
    is_in_restored_draft,
  }
}

fn state_of(folder: Path, has_own_draft: Bool) -> FolderState {
  saved = readable_contents(design_file(folder))
  if (saved is some(contents) and Reserved.owns(contents)) or design_in(saved) is not none {
    return :has_saved_design
  }

  if Remembered.has_had_design() { return :lost_saved_design }
  if Remembered.has_opened_draft() and not has_own_draft {
    :lost_opened_draft
  } else {
    :never_saved
  }
}

fn design_in(contents: List<u8>?) -> Design? {
  json.decode_saved<Draft>(try contents).design.value catch _ { none }
}

// `design` is the one on the screen.
pub fn settle_draft(folder: Path, design: Design, step: DraftStep) {
  match step {
    :write => keep_as_draft(folder, design)
    :remove => delete_draft(folder)
    :restore => undo_failed_saves(folder)
    :leave => {}
  }
}

fn keep_as_draft(folder: Path, design: Design) {
  drafts.write(folder, draft.to_json(design, Reserved.origins()).bytes) catch e {
    fail Failure { message: "can't keep your changes: {e}" }
  }
}

// This looks before it writes, so that with nothing to delete, a folder that's gone isn't made
// again and one that another editor has isn't an error.
fn delete_draft(folder: Path) {
  {
    if read_if_present(draft_file(folder)) is some(contents) and Reserved.owns(contents) {
      drafts.remove_if_own(folder)
    }
  } catch e {
    fail Failure { message: "can't remove the draft: {e}" }
  }
}

// If a save that failed has left its draft, goes back to the one that was opened, or to none.
fn undo_failed_saves(folder: Path) {
  found = readable_contents(draft_file(folder)) else return
  earlier = Remembered.before_failed_saves(found)

  // A save can fail before it writes, so a draft that's the same as its own may be somebody else's.
  if earlier == found or (earlier is none and not Reserved.owns(found)) { return }
  drafts.restore(folder, earlier) catch e {
    if earlier is none { fail Failure { message: "can't remove the draft: {e}" } }
    fail Failure { message: "can't put the draft back as it was: {e}" }
  }
}
