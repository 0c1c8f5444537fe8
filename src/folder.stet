// The folder that holds one design and its chart. This is the only module that touches files.
import io
import json
import ./chart
import ./design { Design }

pub data Failure { message: LogLine }

pub Failure is Shown {
  fn text(self) -> LogLine { @message }
}

fn design_file(folder: Path) -> Path { "{folder}/design.json" }

// Changes that were unsaved when the editor was interrupted.
fn draft_file(folder: Path) -> Path { "{folder}/draft.json" }

fn chart_file(folder: Path) -> Path { "{folder}/setting-chart.txt" }

// Where the draft and the chart are written, before they're renamed into place.
fn staged_draft(folder: Path) -> Path { "{folder}/.draft.staged" }

fn staged_chart(folder: Path) -> Path { "{folder}/.chart.staged" }

// Keeps other editors out of one folder until it's dropped. It follows that folder, and not its
// name.
type Lock { held: io.Lock, folder: io.Stat }

// What this editor may write. The folder, or a file in it, can be replaced while it's open, so this
// is consulted before each write.
pub type Reservation {
  lock: Lock,
  // What this editor has read or written since its last save. Anything else is somebody's work.
  own_contents: Set<List<u8>> = Set(),
}

// A port, because saves are made in the view's task and drafts outside it.
pub shared port Reserved = Reservation { covers, move_to, owns, add_own, own_only }

fn Reservation.covers(self, folder: io.Stat) -> Bool { @lock.folder.is_same_file(folder) }

fn Reservation.move_to(edit self, take lock: Lock) { @lock = lock }

fn Reservation.owns(self, contents: [u8]) -> Bool { @own_contents.has(contents) }

fn Reservation.add_own(edit self, contents: [u8]) { @own_contents.add(contents) }

fn Reservation.own_only(edit self, contents: [u8]) { @own_contents = Set.of([copy contents]) }

// Makes the folder if it's new, and keeps other editors out until the result is dropped, so that
// neither can save over the other's work.
pub fn reserve(folder: Path) -> Reservation { Reservation { lock: lock_folder(folder) } }

fn lock_folder(folder: Path) -> Lock {
  {
    opened = io.Folder.open_or_create(folder)
    Lock { held: opened.lock(0s), folder: opened.stat() else fail opened.error("", :missing) }
  } catch e {
    if e.reason is :busy {
      fail Failure { message: "that design is open in another editor" }
    }

    fail Failure { message: "can't use the folder: {e}" }
  }
}

// Reserves the folder that now has this name, if that's no longer the one that was reserved.
fn renew_reservation(folder: Path) {
  if io.stat(folder) is some(found) and Reserved.covers(found) { return }
  Reserved.move_to(lock_folder(folder))
}

// Fails if writing this file could destroy somebody else's work.
fn check_may_replace(folder: Path, file: Path) {
  renew_reservation(folder)
  if read_if_present(file) is some(contents) and not Reserved.owns(contents) {
    fail Failure { message: "{file.display()} was changed by something else. Move it away first" }
  }
}

fn read_if_present(file: Path) -> List<u8>? {
  io.read(file) catch io.Error { reason: :missing, .. } { none }
}

// Returns none if nothing has been saved there yet.
pub fn load(folder: Path) -> Design? { read_design(design_file(folder)) }

pub fn load_draft(folder: Path) -> Design? { read_design(draft_file(folder)) }

fn read_design(file: Path) -> Design? {
  found = read_if_present(file) catch e { fail Failure { message: "can't read the design: {e}" } }
  bytes = try found
  Reserved.add_own(bytes)
  json.decode_saved<Design>(bytes) catch e {
    fail Failure { message: "{file.display()} isn't a valid design: {e}" }
  }
}

// Tiles are ordered from the chart, so the old one is removed before the design changes. After a
// crash the chart may be missing, but it's never that of another design.
//
// The design is written as the draft and then renamed, so an older draft can't outlast a save.
pub fn save(folder: Path, design: Design) {
  // The design file is only replaced by this whole design, and only once the old chart is gone. The
  // chart is only put in place after that, once it's written in full.
  claim before io.rename(from, to, _) {
    (from == staged_draft(folder)
        and to == draft_file(folder)
        and last io.stage(_, bytes, from, _) returned _
        and bytes == design.to_json().bytes)
      or (from == draft_file(folder)
        and to == design_file(folder)
        and io.rename(staged_draft(folder), from, _) returned _
        and io.remove(chart_file(folder), _) returned _)
      or (from == staged_chart(folder)
        and to == chart_file(folder)
        and io.rename(draft_file(folder), design_file(folder), _) returned _
        and io.stage_with(at: from) returned _)
  }

  claim before chart.write(charted, _) { charted == design }

  // Nothing else writes or removes the design, and it's only replaced if it's this editor's own.
  claim never uses files except [
    files.read,
    lock_folder,
    io.stage,
    io.stage_with,
    io.rename,
    io.remove,
  ]
  claim before io.remove(file, _) {
    file == chart_file(folder) or file == staged_chart(folder) or file == staged_draft(folder)
  }

  claim before io.rename(from, to, _) {
    from == staged_chart(folder) or check_may_replace(folder, to) returned _
  }

  // It reports success only if both are in place.
  claim if succeeds {
    io.rename(draft_file(folder), design_file(folder), _) returned _
      and io.rename(staged_chart(folder), chart_file(folder), _) returned _
  }

  contents = design.to_json()
  var chart_failure: io.Error? = none
  {
    check_may_replace(folder, design_file(folder))
    write_draft(folder, contents.bytes)

    // The design is saved even if there's no room for its chart.
    stage_chart(folder, design) catch e { chart_failure = e }
    io.remove(chart_file(folder))
    io.rename(draft_file(folder), design_file(folder))
  } catch e {
    fail Failure { message: "Not saved: {e}" }
  }

  Reserved.own_only(contents.bytes)
  {
    if chart_failure is some(e) { fail e }
    io.rename(staged_chart(folder), chart_file(folder))
  } catch e {
    fail Failure { message: "The design is saved, but its chart isn't: {e}" }
  }
}

// The new chart gets the permissions of the old one, or of the design if that's missing or a link.
fn stage_chart(folder: Path, design: Design) {
  has_chart = io.stat_no_follow(chart_file(folder))?.kind == :file
  like = if has_chart { chart_file(folder) } else { draft_file(folder) }
  io.remove(staged_chart(folder))
  io.stage_with(like, at: staged_chart(folder), add => chart.write(design, add))
}

pub fn keep_draft(folder: Path, design: Design) {
  write_draft(folder, design.to_json().bytes) catch e {
    fail Failure { message: "can't keep your changes: {e}" }
  }
}

// The draft gets the design's permissions, since a save makes it the design.
fn write_draft(folder: Path, contents: [u8]) {
  check_may_replace(folder, draft_file(folder))
  Reserved.add_own(contents)  // This comes first, since a write that fails may have been made.
  like = if io.exists(design_file(folder)) { design_file(folder) } else { draft_file(folder) }
  io.remove(staged_draft(folder))
  io.stage(like, contents, at: staged_draft(folder))
  io.rename(staged_draft(folder), draft_file(folder))
}

// Somebody else's draft is left where it is.
pub fn drop_draft(folder: Path) {
  {
    if read_if_present(draft_file(folder)) is some(contents) and Reserved.owns(contents) {
      renew_reservation(folder)
      io.remove(draft_file(folder))
    }
  } catch e {
    fail Failure { message: "can't remove the draft: {e}" }
  }
}
