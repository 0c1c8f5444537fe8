// Changes draft.json, for a save and for quitting. Somebody else's draft is never touched.
import io
import ./disk { design_file, draft_file, is_file, put_in_place, staged_draft }
import ./reservation { OthersWork, Reserved, check_may_replace }

// The draft gets the design's permissions, and a save passes them on to the new design.
internal fn write(folder: Path, contents: [u8]) {
  check_may_replace(folder, draft_file(folder))
  Reserved.add_own(contents)  // This comes first, since a write that fails may have been made.
  like = if has_design_file(folder) { design_file(folder) } else { draft_file(folder) }
  io.remove(staged_draft(folder))
  io.stage(like, contents, at: staged_draft(folder))
  check_may_replace(folder, draft_file(folder)) catch OthersWork(refusal) {
    io.remove(staged_draft(folder))
    fail refusal
  }

  put_in_place(staged_draft(folder), draft_file(folder))
}

internal fn remove_if_own(folder: Path) {
  check_may_replace(folder, draft_file(folder)) catch OthersWork(_) { return }
  io.remove(draft_file(folder))
}

// Undoes what a failed save did to the draft. `earlier` is none if there was no draft before it.
//
// A save that's refused for somebody else's work does this at once, to leave the folder as it was.
// After any other failure the save's draft may be the only copy on disk, so it stays until
// quitting.
internal fn restore(folder: Path, earlier: List<u8>?) {
  match earlier {
    some(contents) => write(folder, contents)
    none => remove_if_own(folder)
  }
}

// A link that can't be followed mustn't cost the user a draft. A failure to look at the name itself
// is passed on, or a private design could get a draft that others can read.
fn has_design_file(folder: Path) -> Bool {
  kind = io.stat_no_follow(design_file(folder))?.kind
  kind == :file or (kind is not none and is_file(design_file(folder)))
}
