// Saves the design and its chart, in an order that's safe to cut short at any point.
//
// The design is written as the draft first, so an older draft can't outlast a save, and one that a
// crash leaves either belongs to the old design or is the same as the new one.
//
// Tiles are ordered from the chart, so the old one is set aside before the design changes, and the
// new one comes last. After a crash the chart may be missing, but it's never that of another
// design.
import file_details
import io
import ../chart
import ../design { Design }
import ../draft { Fingerprint, fingerprint }
import ../save_state { Progress, SaveFailure }
import ./disk {
  chart_file, design_file, draft_file, old_chart, put_in_place, read_if_present, staged_chart,
  staged_design, staged_draft,
}
import ./drafts
import ./memory { Remembered }
import ./reservation { OthersWork, Reserved, check_may_replace, renew_reservation }

// The design that's being saved, as each file will hold it.
data Encoded { design: List<u8>, draft: List<u8>, fingerprint: Fingerprint }

// The terms in these claims are defined at the end of the file.
pub fn save(folder: Path, design: Design) {
  // Each rename is one of the save's steps, in its turn.
  claim before io.rename(from, to, _) {
    places_draft(folder, design, from, to)
      or sets_chart_aside(folder, from, to)
      or places_design(folder, design, from, to)
      or places_chart(folder, from, to)
  }

  claim before chart.write(charted, form, _) { charted == design and form == :short }
  claim before io.rename(_, to, is_durable) { spares_others_work(folder, to, is_durable) }
  claim before io.remove(file, _) { may_remove(folder, file) }

  // The old chart only comes back if the design was left alone, and then only the draft may change.
  claim before io.rename_new(from, to, _) { brings_chart_back(folder, from, to) }
  claim before io.rename(_, to, _) { to == draft_file(folder) or io.rename_new never called }

  // No file is replaced or removed unless the design was found to be writable or missing.
  claim before io.rename(_, _, _) { read_only_mode(design_file(folder)) returned none }
  claim before io.remove(_, _) { read_only_mode(design_file(folder)) returned none }

  // Nothing else writes or removes the design.
  claim before file_details.chmod(file, _) { file == staged_design(folder) }
  claim never uses files except [
    files.read,
    reservation.lock_folder,
    io.stage,
    io.stage_with,
    io.rename,
    io.rename_new,
    io.remove,
    io.sync,
    io.sync_parent,
    file_details.chmod,
  ]

  // It reports success only if both are in place.
  claim if succeeds {
    io.rename(staged_design(folder), design_file(folder), _) returned _
      and io.rename(staged_chart(folder), chart_file(folder), _) returned _
  }

  check_writable(folder)
  encoded = encode(design)
  earlier_draft = prepare(folder, encoded) catch e { fail not_saved(folder, encoded, "{e}") }
  stage_chart(folder, design) catch e {
    // The design is saved even if there's no room for its chart.
    commit_design(folder, encoded, earlier_draft)
    fail chart_not_saved("{e}")
  }

  commit_design(folder, encoded, earlier_draft)
  io.rename(staged_chart(folder), chart_file(folder)) catch e { fail chart_not_saved("{e}") }
}

fn encode(design: Design) -> Encoded {
  Encoded {
    design: design.to_json().into_bytes(),
    draft: draft.to_json(design, Reserved.origins()).into_bytes(),
    fingerprint: fingerprint(design),
  }
}

// Makes the design the draft, and stages it. Returns the draft that was there before, if any.
fn prepare(folder: Path, encoded: Encoded) -> List<u8>? {
  check_may_replace(folder, design_file(folder))
  earlier_draft = read_if_present(draft_file(folder))
  drafts.write(folder, encoded.draft)
  stage_design(folder, encoded.design)
  earlier_draft
}

// Makes the staged design the saved one, which leaves the folder with no chart and no draft of
// ours.
fn commit_design(folder: Path, take encoded: Encoded, earlier_draft: List<u8>?) {
  replace_design(folder, encoded, earlier_draft) catch e { fail not_saved(folder, encoded, "{e}") }
  Reserved.start_from(encoded.fingerprint, [encoded.design, encoded.draft])
  Remembered.note_saved()
  remove_leftovers(folder) catch e { fail chart_not_saved("{e}") }
}

fn replace_design(folder: Path, encoded: Encoded, earlier_draft: List<u8>?) {
  set_chart_aside_and_check(folder) catch OthersWork(refusal) {
    clear_refused_save(folder, earlier_draft)
    fail refusal
  }

  put_in_place(staged_design(folder), design_file(folder)) catch e {
    // A rename that fails may have been made.
    Reserved.add_own(encoded.design)
    Reserved.add_origin(encoded.fingerprint)
    fail e
  }
}

// The last steps before the design is replaced. Setting the chart aside has to wait for the disk,
// so the checks come after that, and the chart is put back if they fail.
fn set_chart_aside_and_check(folder: Path) {
  renew_reservation(folder)
  has_chart = io.stat_no_follow(chart_file(folder)) is some(found) and found.kind != :folder
  if has_chart {
    io.rename(chart_file(folder), old_chart(folder))
  } else {
    io.remove(chart_file(folder))  // An empty folder may have the chart's name.
  }

  {
    check_may_replace(folder, draft_file(folder))
    check_may_replace(folder, design_file(folder))
  } catch e {
    if has_chart { put_chart_back(folder) }
    fail e
  }
}

// This does nothing if another chart has arrived, which is then the one to keep.
fn put_chart_back(folder: Path) {
  io.rename_new(old_chart(folder), chart_file(folder)) catch _ {}
}

// Clears away all that the save has written, as far as it can. The refusal is the failure to
// report.
fn clear_refused_save(folder: Path, earlier_draft: List<u8>?) {
  {
    io.remove(staged_chart(folder))
    io.remove(staged_design(folder))
    io.remove(old_chart(folder))
    drafts.restore(folder, earlier_draft)
  } catch _ {}
}

fn remove_leftovers(folder: Path) {
  drafts.remove_if_own(folder)
  io.remove(old_chart(folder), durable: false)
}

// Also notes that this save may have left its draft, for quitting to undo.
fn not_saved(folder: Path, encoded: Encoded, reason: LogLine) -> SaveFailure {
  Remembered.note_failed_save(encoded.draft)
  progress: Progress = if lacks_chart(folder) { :no_chart } else { :unfinished }
  SaveFailure { message: "Not saved: {reason}", progress }
}

fn chart_not_saved(reason: LogLine) -> SaveFailure {
  SaveFailure {
    message: "The design is saved, but its chart isn't: {reason}",
    progress: :design_only,
  }
}

// Whether there's a design with no chart beside it, or that can't be ruled out.
fn lacks_chart(folder: Path) -> Bool {
  (io.exists(design_file(folder)) and not io.exists(chart_file(folder))) catch _ { true }
}

// This goes by the permissions, since they stop neither a rename nor root.
fn check_writable(folder: Path) {
  mode = read_only_mode(design_file(folder)) catch e {
    fail SaveFailure { message: "Not saved: {e}", progress: :unfinished }
  }

  if mode is not none {
    fail SaveFailure {
      message: "Not saved: the design is read-only. Allow writing to design.json first.",
      progress: :refused,
    }
  }
}

const owner_may_write = 0o200

// Returns the file's permissions, if it's there and they don't let its owner write.
fn read_only_mode(file: Path) -> Int? {
  mode = try file_details.metadata(file, follow: true)?.mode
  if mode & owner_may_write == 0 { mode } else { none }
}

// The new design gets the draft's permissions. Those may be from a read-only design that has since
// been moved away, and the user hasn't protected this one.
fn stage_design(folder: Path, contents: [u8]) {
  io.remove(staged_design(folder))
  io.stage(draft_file(folder), contents, at: staged_design(folder))
  if read_only_mode(staged_design(folder)) is some(mode) {
    file_details.chmod(staged_design(folder), mode | owner_may_write)
    io.sync(staged_design(folder))
  }
}

// The new chart gets the permissions of the old one, or of the design if that's missing or a link.
fn stage_chart(folder: Path, design: Design) {
  has_chart = io.stat_no_follow(chart_file(folder))?.kind == :file
  like = if has_chart { chart_file(folder) } else { staged_design(folder) }
  io.remove(staged_chart(folder))
  io.stage_with(like, at: staged_chart(folder), add => chart.write(design, :short, add))
}

// The draft becomes this design, or after a refusal what it was.
spec fn places_draft(folder: Path, design: Design, from: Path, to: Path) -> Bool {
  from == staged_draft(folder)
    and to == draft_file(folder)
    and last Reserved.origins returned origins
    and last io.stage(_, bytes, from, _) returned _
    and (bytes == draft.to_json(design, origins).bytes
      or (set_chart_aside_and_check failed _ and any read_if_present(file) returned found {
        file == to and found is some(earlier) and earlier == bytes
      }))
}

spec fn sets_chart_aside(folder: Path, from: Path, to: Path) -> Bool {
  from == chart_file(folder) and to == old_chart(folder)
}

// The design is only replaced by this whole design, once it's the draft and the old chart is out of
// the way.
spec fn places_design(folder: Path, design: Design, from: Path, to: Path) -> Bool {
  from == staged_design(folder)
    and to == design_file(folder)
    and last io.stage(_, staged, from, _) returned _
    and staged == design.to_json().bytes
    and io.rename(staged_draft(folder), draft_file(folder), _) returned _
    and set_chart_aside_and_check returned _
    and (io.rename(chart_file(folder), old_chart(folder), _) returned _
      or io.remove(chart_file(folder), _) returned _)
}

// The chart is only put in place after the design, once it's written in full.
spec fn places_chart(folder: Path, from: Path, to: Path) -> Bool {
  from == staged_chart(folder)
    and to == chart_file(folder)
    and io.rename(staged_design(folder), design_file(folder), _) returned _
    and io.stage_with(at: from) returned _
}

spec fn brings_chart_back(folder: Path, from: Path, to: Path) -> Bool {
  from == old_chart(folder)
    and to == chart_file(folder)
    and set_chart_aside_and_check never returned _
}

// The design or the draft is only replaced straight after its check. A durable rename would sync
// first, and a file could arrive meanwhile.
spec fn spares_others_work(folder: Path, to: Path, is_durable: Bool) -> Bool {
  to == chart_file(folder)
    or to == old_chart(folder)
    or (is_checked_since_writing(folder, to) and not is_durable)
}

// The design is never removed. The draft is only removed once the design is saved, or after a
// refusal if there was none before.
spec fn may_remove(folder: Path, file: Path) -> Bool {
  file == chart_file(folder)
    or file == old_chart(folder)
    or file == staged_chart(folder)
    or file == staged_draft(folder)
    or file == staged_design(folder)
    or (file == draft_file(folder)
      and is_checked_since_writing(folder, file)
      and (io.rename(staged_design(folder), design_file(folder), _) returned _
        or (set_chart_aside_and_check failed _
          and read_if_present(draft_file(folder)) returned none)))
}

// The file was found to be this editor's own, or missing, after all that has been written so far.
spec fn is_checked_since_writing(folder: Path, file: Path) -> Bool {
  last check_may_replace(folder, file) returned _
    and (after io.stage returned _ { check_may_replace(folder, file) returned _ })
    and (after io.stage_with returned _ { check_may_replace(folder, file) returned _ })
}
