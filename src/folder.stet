// The folder that holds one design and its chart. This is the only module that touches files.
import file_details
import io
import json
import ./chart
import ./design { Design }
import ./draft { Draft, Fingerprint, fingerprint }
import ./quitting { Place, Situation }

pub data Failure { message: LogLine }

pub Failure is Shown {
  fn text(self) -> LogLine { @message }
}

// How far a save got before it failed.
pub type Progress =
  | refused      // The design is read-only, so nothing was touched.
  | unfinished   // The design may be the old one or the new, and the chart is as it was.
  | no_chart     // The same, but the chart is gone.
  | design_only  // The design is saved, and its chart isn't.

pub data SaveFailure { message: LogLine, progress: Progress }

fn design_file(folder: Path) -> Path { "{folder}/design.json" }

// Changes that were unsaved when the editor was interrupted.
fn draft_file(folder: Path) -> Path { "{folder}/draft.json" }

fn chart_file(folder: Path) -> Path { "{folder}/setting-chart.txt" }

// Where each file is written, before it's renamed into place.
fn staged_design(folder: Path) -> Path { "{folder}/.design.staged" }

fn staged_draft(folder: Path) -> Path { "{folder}/.draft.staged" }

fn staged_chart(folder: Path) -> Path { "{folder}/.chart.staged" }

// Where the old chart waits until the save can no longer be refused.
fn old_chart(folder: Path) -> Path { "{folder}/.chart.old" }

// Keeps other editors out of one folder until it's dropped. It follows that folder, and not its
// name.
type Lock { held: io.Lock, folder: io.Stat }

// What this editor may write. The folder, or a file in it, can be replaced while it's open, so this
// is consulted before each write.
pub type Reservation {
  lock: Lock,
  // What this editor has read or written since its last save. Anything else is somebody's work.
  // They're few and can be large, so comparing them is quicker than hashing.
  own_contents: List<List<u8>> = [],
  // The saved designs that this editor's drafts belong to, as a `Draft` lists them.
  made_from: List<Fingerprint> = [],
  // Whether this editor has opened or saved a design, and not just a draft.
  has_design: Bool = false,
  // The draft that this editor opened, until a save takes its place.
  opened_draft: List<u8>? = none,
  // The drafts of the saves that have failed since then.
  failed_saves: Set<List<u8>> = Set(),
}

// A port, because saves are made in the view's task and drafts outside it.
pub shared port Reserved = Reservation {
  covers,
  move_to,
  owns,
  add_own,
  add_origin,
  origins,
  note_opened,
  had_design,
  had_draft,
  add_failed_save,
  before_failed_saves,
  start_from,
}

fn Reservation.covers(self, folder: io.Stat) -> Bool { @lock.folder.is_same_file(folder) }

fn Reservation.move_to(edit self, take lock: Lock) { @lock = lock }

fn Reservation.owns(self, contents: [u8]) -> Bool { @own_contents.any(own => own == contents) }

fn Reservation.add_own(edit self, contents: [u8]) { @own_contents.push_unique(contents) }

fn Reservation.add_origin(edit self, origin: Fingerprint) { @made_from.push_unique(origin) }

fn Reservation.origins(self) -> List<Fingerprint> { @made_from }

fn Reservation.note_opened(edit self, has_design: Bool, take opened_draft: List<u8>?) {
  (@has_design, @opened_draft) = (has_design, opened_draft)
}

fn Reservation.had_design(self) -> Bool { @has_design }

fn Reservation.had_draft(self) -> Bool { @opened_draft is not none }

fn Reservation.add_failed_save(edit self, contents: [u8]) { @failed_saves.add(contents) }

// What the draft that has these contents would be if no save had failed.
fn Reservation.before_failed_saves(self, contents: [u8]) -> List<u8>? {
  if @failed_saves.has(contents) { @opened_draft } else { contents }
}

// A design has been saved, and is in these files. What came before is no longer this editor's.
fn Reservation.start_from(edit self, origin: Fingerprint, take files: List<List<u8>>) {
  (@own_contents, @made_from) = (files, [origin])
  (@has_design, @opened_draft, @failed_saves) = (true, none, Set())
}

// Makes the folder if it's new, and keeps other editors out until the result is dropped, so that
// neither can save over the other's work.
pub fn reserve(folder: Path) -> Reservation { Reservation { lock: lock_folder(folder) } }

fn lock_folder(folder: Path) -> Lock {
  {
    opened = io.Folder.open_or_create(folder)
    Lock { held: opened.lock(0s), folder: opened.stat() else fail opened.error("", :missing) }
  } catch e {
    if e.reason is :busy {
      fail Failure { message: "that design is open in another editor" }
    }

    fail Failure { message: "can't use the folder: {e}" }
  }
}

// Reserves the folder that now has this name, if that's no longer the one that was reserved.
fn renew_reservation(folder: Path) {
  if io.stat(folder) is some(found) and Reserved.covers(found) { return }
  Reserved.move_to(lock_folder(folder))
}

data OthersWork { file: Path }

OthersWork is Shown {
  fn text(self) -> LogLine {
    "{@file.display()} was changed by something else. Move it away first"
  }
}

// Fails if writing this file could destroy somebody else's work. The answer only lasts an instant,
// so nothing may be written or synced between this and the rename or removal that relies on it.
fn check_may_replace(folder: Path, file: Path) {
  renew_reservation(folder)

  // A large file can be replaced while it's being read.
  loop {
    before = io.stat(file)
    if read_if_present(file) is some(contents) and not Reserved.owns(contents) {
      fail OthersWork { file }
    }

    if io.stat(file) == before { return }
  }
}

fn read_if_present(file: Path) -> List<u8>? {
  io.read(file) catch io.Error { reason: :missing, .. } { none }
}

// `saved` is none if nothing has been saved there yet.
pub data Contents { saved: Design?, draft: Design? }

// Fails if there's a draft of another design, since only the user knows which of the two to keep.
pub fn load(folder: Path) -> Contents {
  saved = read_design(design_file(folder))?.decoded.design.value
  opened = read_design(draft_file(folder))
  unsaved = opened?.decoded
  if saved is some(design) {
    if unsaved is some(changes) and not changes.belongs_to(design) {
      fail Failure {
        message: "the changes in {draft_file(folder).display()} weren't made from the design in {design_file(folder).display()}. Move one of them away",
      }
    }

    Reserved.add_origin(fingerprint(design))
  }

  Reserved.note_opened(saved is not none, opened?.bytes)
  Contents { saved, draft: unsaved?.design.value }
}

data DesignFile { decoded: Draft, bytes: List<u8> }

// Both files are read as drafts, so that a draft can be renamed to design.json.
fn read_design(file: Path) -> DesignFile? {
  found = read_if_present(file) catch e { fail Failure { message: "can't read the design: {e}" } }
  bytes = try found
  Reserved.add_own(bytes)
  decoded = json.decode_saved<Draft>(bytes) catch e {
    fail Failure { message: "{file.display()} isn't a valid design: {e}" }
  }

  DesignFile { decoded, bytes }
}

// Looks for the screen's design in the folder as it is now.
pub fn situation(folder: Path, design: Design, has_unsaved_changes: Bool) -> Situation {
  claim never uses files except [files.read]

  kept = readable_contents(draft_file(folder))
  has_own_draft = kept is some(contents) and Reserved.owns(contents)
  earlier = if kept is some(contents) { Reserved.before_failed_saves(contents) } else { none }
  is_in_draft = design_in(kept) == design
  Situation {
    place: place_of_design(folder, has_own_draft),
    has_unsaved_changes,
    has_own_draft,
    is_in_draft,
    is_in_earlier_draft: if earlier == kept { is_in_draft } else { design_in(earlier) == design },
  }
}

fn place_of_design(folder: Path, has_own_draft: Bool) -> Place {
  saved = readable_contents(design_file(folder))
  if (saved is some(contents) and Reserved.owns(contents)) or design_in(saved) is not none {
    return :saved
  }

  if Reserved.had_design() { return :missing }
  if Reserved.had_draft() and not has_own_draft { :draft_missing } else { :never_saved }
}

// A file that can't be read, for whatever reason, can't be relied on to hold a design.
fn readable_contents(file: Path) -> List<u8>? {
  if not is_file(file) { return none }  // Reading a named pipe could wait forever.
  io.read(file) catch _ { none }
}

fn is_file(path: Path) -> Bool {
  (io.stat(path)?.kind == :file) catch _ { false }
}

fn design_in(contents: List<u8>?) -> Design? {
  json.decode_saved<Draft>(try contents).design.value catch _ { none }
}

// Whether the chart is anything but what saving this design writes, or wrote in earlier versions,
// or can't be read. With no saved design there should be no chart.
pub fn is_chart_stale(folder: Path, saved: Design?) -> Bool {
  claim never uses files except [files.read]

  {
    design = saved else return io.exists(chart_file(folder))
    not chart.Form.all.any(form => holds_chart(chart_file(folder), design, form))
  } catch _ {
    true
  }
}

type Differs {}

// The chart of a large wall is long, so it's compared a piece at a time, until one differs.
fn holds_chart(path: Path, design: Design, form: chart.Form) -> Bool {
  if io.stat(path)?.kind != :file { return false }  // Reading a named pipe could wait forever.

  file = io.open(path)
  var at = 0
  chart.write(design, form, piece => {
    if not (file.read_exact(at, piece.size) is some(found) and found == piece) { fail Differs {} }
    at += piece.size
  }) catch Differs(_) {
    return false
  }

  file.size() == at
}

// The file was found to be this editor's own, or missing, after all that has been written so far.
spec fn is_checked_since_writing(folder: Path, file: Path) -> Bool {
  last check_may_replace(folder, file) returned _
    and (after io.stage returned _ { check_may_replace(folder, file) returned _ })
    and (after io.stage_with returned _ { check_may_replace(folder, file) returned _ })
}

// Tiles are ordered from the chart, so the old one is removed before the design changes. After a
// crash the chart may be missing, but it's never that of another design.
//
// The design is written as the draft first, so an older draft can't outlast a save, and one that a
// crash leaves either belongs to the old design or is the same as the new one.
pub fn save(folder: Path, design: Design) {
  // The design file is only replaced by this whole design, and only once the old chart is gone. The
  // chart is only put in place after that, once it's written in full. The draft becomes this
  // design, or after a refusal what it was.
  claim before io.rename(from, to, _) {
    (from == staged_draft(folder)
        and to == draft_file(folder)
        and last Reserved.origins returned origins
        and last io.stage(_, bytes, from, _) returned _
        and (bytes == draft.to_json(design, origins).bytes
          or (remove_chart_and_check failed _ and any read_if_present(file) returned found {
            file == to and found is some(earlier) and earlier == bytes
          })))
      or (from == staged_design(folder)
        and to == design_file(folder)
        and last io.stage(_, staged, from, _) returned _
        and staged == design.to_json().bytes
        and io.rename(staged_draft(folder), draft_file(folder), _) returned _
        and remove_chart_and_check returned _
        and (io.rename(chart_file(folder), old_chart(folder), _) returned _
          or io.remove(chart_file(folder), _) returned _))
      or (from == chart_file(folder) and to == old_chart(folder))
      or (from == staged_chart(folder)
        and to == chart_file(folder)
        and io.rename(staged_design(folder), design_file(folder), _) returned _
        and io.stage_with(at: from) returned _)
  }

  // The old chart only comes back if the design was left alone.
  claim before io.rename_new(from, to, _) {
    from == old_chart(folder)
      and to == chart_file(folder)
      and remove_chart_and_check never returned _
  }

  claim before io.rename(_, to, _) { to == draft_file(folder) or io.rename_new never called }
  claim before chart.write(charted, form, _) { charted == design and form == :short }

  // Nothing else writes or removes the design, and it's only replaced if it's this editor's own.
  claim never uses files except [
    files.read,
    lock_folder,
    io.stage,
    io.stage_with,
    io.rename,
    io.rename_new,
    io.remove,
    io.sync,
    io.sync_parent,
    file_details.chmod,
  ]
  claim before file_details.chmod(file, _) { file == staged_design(folder) }
  claim before io.remove(file, _) {
    file == chart_file(folder)
      or file == old_chart(folder)
      or file == staged_chart(folder)
      or file == staged_draft(folder)
      or file == staged_design(folder)
      or (file == draft_file(folder)
        and is_checked_since_writing(folder, file)
        and (io.rename(staged_design(folder), design_file(folder), _) returned _
          or (remove_chart_and_check failed _
            and read_if_present(draft_file(folder)) returned none)))
  }

  // A durable rename would sync first, and a file could arrive meanwhile.
  claim before io.rename(_, to, is_durable) {
    to == chart_file(folder)
      or to == old_chart(folder)
      or (is_checked_since_writing(folder, to) and not is_durable)
  }

  // No file is replaced or removed unless the design was found to be writable or missing.
  claim before io.rename(_, _, _) { read_only_mode(design_file(folder)) returned none }
  claim before io.remove(_, _) { read_only_mode(design_file(folder)) returned none }

  // It reports success only if both are in place.
  claim if succeeds {
    io.rename(staged_design(folder), design_file(folder), _) returned _
      and io.rename(staged_chart(folder), chart_file(folder), _) returned _
  }

  check_writable(folder)
  contents = design.to_json().into_bytes()
  draft_contents = draft.to_json(design, Reserved.origins()).into_bytes()
  origin = fingerprint(design)
  var chart_failure: io.Error? = none
  {
    check_may_replace(folder, design_file(folder))
    earlier_draft = read_if_present(draft_file(folder))
    write_draft(folder, draft_contents)
    stage_design(folder, contents)

    // The design is saved even if there's no room for its chart.
    stage_chart(folder, design) catch e { chart_failure = e }
    remove_chart_and_check(folder) catch OthersWork(refusal) {
      withdraw_save(folder, earlier_draft) catch _ {}  // The refusal is the failure to report.
      fail refusal
    }

    put_in_place(staged_design(folder), design_file(folder)) catch e {
      // A rename that fails may have been made.
      Reserved.add_own(contents)
      Reserved.add_origin(origin)
      fail e
    }
  } catch e {
    Reserved.add_failed_save(draft_contents)
    progress: Progress = if lacks_chart(folder) { :no_chart } else { :unfinished }
    fail SaveFailure { message: "Not saved: {e}", progress }
  }

  Reserved.start_from(origin, [contents, draft_contents])
  {
    remove_own_draft(folder)
    io.remove(old_chart(folder), durable: false)
    if chart_failure is some(e) { fail e }
    io.rename(staged_chart(folder), chart_file(folder))
  } catch e {
    fail SaveFailure {
      message: "The design is saved, but its chart isn't: {e}",
      progress: :design_only,
    }
  }
}

// The last steps before the design is replaced. Removing the chart has to wait for the disk, so the
// checks come after that, and the chart is put back if they fail.
fn remove_chart_and_check(folder: Path) {
  renew_reservation(folder)
  has_chart = io.stat_no_follow(chart_file(folder)) is some(found) and found.kind != :folder
  if has_chart {
    io.rename(chart_file(folder), old_chart(folder))
  } else {
    io.remove(chart_file(folder))
  }

  {
    check_may_replace(folder, draft_file(folder))
    check_may_replace(folder, design_file(folder))
  } catch e {
    // This fails if another chart has arrived, which is then the one to keep.
    if has_chart {
      io.rename_new(old_chart(folder), chart_file(folder)) catch _ {}
    }

    fail e
  }
}

// The staged file has been synced already.
fn put_in_place(staged: Path, file: Path) {
  io.rename(staged, file, durable: false)
  io.sync_parent(file)
}

// Takes back what a save had written by the time that it was refused.
fn withdraw_save(folder: Path, earlier_draft: List<u8>?) {
  io.remove(staged_chart(folder))
  io.remove(staged_design(folder))
  io.remove(old_chart(folder))
  match earlier_draft {
    some(contents) => write_draft(folder, contents)
    none => remove_own_draft(folder)
  }
}

// Whether there's a design with no chart beside it, or that can't be ruled out.
fn lacks_chart(folder: Path) -> Bool {
  (io.exists(design_file(folder)) and not io.exists(chart_file(folder))) catch _ { true }
}

// This goes by the permissions, since they stop neither a rename nor root.
fn check_writable(folder: Path) {
  mode = read_only_mode(design_file(folder)) catch e {
    fail SaveFailure { message: "Not saved: {e}", progress: :unfinished }
  }

  if mode is not none {
    fail SaveFailure {
      message: "Not saved: the design is read-only. Allow writing to design.json first.",
      progress: :refused,
    }
  }
}

const owner_may_write = 0o200

// Returns the file's permissions, if it's there and they don't let its owner write.
fn read_only_mode(file: Path) -> Int? {
  mode = try file_details.metadata(file, follow: true)?.mode
  if mode & owner_may_write == 0 { mode } else { none }
}

// The new design gets the draft's permissions. Those may be from a read-only design that has since
// been moved away, and the user hasn't protected this one.
fn stage_design(folder: Path, contents: [u8]) {
  io.remove(staged_design(folder))
  io.stage(draft_file(folder), contents, at: staged_design(folder))
  if read_only_mode(staged_design(folder)) is some(mode) {
    file_details.chmod(staged_design(folder), mode | owner_may_write)
    io.sync(staged_design(folder))
  }
}

// The new chart gets the permissions of the old one, or of the design if that's missing or a link.
fn stage_chart(folder: Path, design: Design) {
  has_chart = io.stat_no_follow(chart_file(folder))?.kind == :file
  like = if has_chart { chart_file(folder) } else { staged_design(folder) }
  io.remove(staged_chart(folder))
  io.stage_with(like, at: staged_chart(folder), add => chart.write(design, :short, add))
}

pub fn keep_draft(folder: Path, design: Design) {
  write_draft(folder, draft.to_json(design, Reserved.origins()).bytes) catch e {
    fail Failure { message: "can't keep your changes: {e}" }
  }
}

// The draft gets the design's permissions, and a save passes them on to the new design.
fn write_draft(folder: Path, contents: [u8]) {
  check_may_replace(folder, draft_file(folder))
  Reserved.add_own(contents)  // This comes first, since a write that fails may have been made.
  like = if has_design_file(folder) { design_file(folder) } else { draft_file(folder) }
  io.remove(staged_draft(folder))
  io.stage(like, contents, at: staged_draft(folder))
  check_may_replace(folder, draft_file(folder)) catch OthersWork(refusal) {
    io.remove(staged_draft(folder))
    fail refusal
  }

  put_in_place(staged_draft(folder), draft_file(folder))
}

fn remove_own_draft(folder: Path) {
  check_may_replace(folder, draft_file(folder)) catch OthersWork(_) { return }
  io.remove(draft_file(folder))
}

// A link that can't be followed mustn't cost the user a draft. A failure to look at the name itself
// is passed on, or a private design could get a draft that others can read.
fn has_design_file(folder: Path) -> Bool {
  kind = io.stat_no_follow(design_file(folder))?.kind
  kind == :file or (kind is not none and is_file(design_file(folder)))
}

// If a save that failed has left its draft, puts back the one that was opened, if any.
pub fn take_back_draft(folder: Path) {
  contents = readable_contents(draft_file(folder)) else return
  earlier = Reserved.before_failed_saves(contents) else return drop_draft(folder)
  if earlier == contents { return }
  write_draft(folder, earlier) catch e {
    fail Failure { message: "can't put the draft back as it was: {e}" }
  }
}

// Somebody else's draft is left where it is, and a folder that's gone isn't made again.
pub fn drop_draft(folder: Path) {
  {
    if read_if_present(draft_file(folder)) is some(contents) and Reserved.owns(contents) {
      remove_own_draft(folder)
    }
  } catch e {
    fail Failure { message: "can't remove the draft: {e}" }
  }
}
