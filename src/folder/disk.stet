// The files in a design's folder, and the plain steps that the modules beside this one share. Only
// these modules may touch files.
import io

pub data Failure { message: LogLine }

pub Failure is Shown {
  fn text(self) -> LogLine { @message }
}

internal fn design_file(folder: Path) -> Path { "{folder}/design.json" }

// Changes that were unsaved when the editor was interrupted.
internal fn draft_file(folder: Path) -> Path { "{folder}/draft.json" }

internal fn chart_file(folder: Path) -> Path { "{folder}/setting-chart.txt" }

// Where each file is written, before it's renamed into place.
internal fn staged_design(folder: Path) -> Path { "{folder}/.design.staged" }

internal fn staged_draft(folder: Path) -> Path { "{folder}/.draft.staged" }

internal fn staged_chart(folder: Path) -> Path { "{folder}/.chart.staged" }

// Where the old chart waits until the save can no longer be refused.
internal fn old_chart(folder: Path) -> Path { "{folder}/.chart.old" }

internal fn read_if_present(file: Path) -> List<u8>? {
  io.read(file) catch io.Error { reason: :missing, .. } { none }
}

// A file that can't be read, for whatever reason, can't be relied on to hold a design.
internal fn readable_contents(file: Path) -> List<u8>? {
  if not is_file(file) { return none }  // Reading a named pipe could wait forever.
  io.read(file) catch _ { none }
}

internal fn is_file(path: Path) -> Bool {
  (io.stat(path)?.kind == :file) catch _ { false }
}

// The staged file has been synced already.
internal fn put_in_place(staged: Path, file: Path) {
  io.rename(staged, file, durable: false)
  io.sync_parent(file)
}
