// The folder that holds one design and its chart. This is the only module that touches files.
import io
import json
import ./chart
import ./design { Design }

pub data Failure { message: LogLine }

fn design_file(folder: Path) -> Path { "{folder}/design.json" }

// Changes that were unsaved when the editor was interrupted.
fn draft_file(folder: Path) -> Path { "{folder}/draft.json" }

fn chart_file(folder: Path) -> Path { "{folder}/setting-chart.txt" }

// Makes the folder if it's new, and keeps other editors out until the result is dropped, so that
// neither can save over the other's work.
pub fn reserve(folder: Path) -> io.Lock {
  {
    io.make_folders(folder)
    io.lock("{folder}/", 0s)
  } catch e {
    if e.reason is :busy {
      fail Failure { message: "that design is open in another editor" }
    }

    fail Failure { message: "can't use the folder: {e}" }
  }
}

// Returns none if nothing has been saved there yet.
pub fn load(folder: Path) -> Design? { read_design(design_file(folder)) }

pub fn load_draft(folder: Path) -> Design? { read_design(draft_file(folder)) }

fn read_design(file: Path) -> Design? {
  bytes = io.read(file) catch e {
    if e.reason is :missing { return none }
    fail Failure { message: "can't read the design: {e}" }
  }

  json.decode_saved<Design>(bytes) catch e {
    fail Failure { message: "{file.display()} isn't a valid design: {e}" }
  }
}

// Tiles are ordered from the chart, so the old one is removed before the design changes. After a
// crash the chart may be missing, but it's never that of another design.
//
// The design is written as the draft and then renamed, so an older draft can't outlast a save.
pub fn save(folder: Path, design: Design) {
  // The design file is only replaced by this whole design, and only once the old chart is gone.
  claim before io.rename(from, to, _) {
    from == draft_file(folder)
      and to == design_file(folder)
      and last io.save(from, bytes, _) returned _
      and bytes == design.to_json().bytes
      and io.remove(chart_file(folder), _) returned _
  }

  // The chart is that of the design that's now in the file.
  claim before chart.write(charted, _) { charted == design and io.rename returned _ }
  claim before io.save_with(path, _, _) { path == chart_file(folder) }

  // It reports success only if both were written.
  claim if succeeds { io.rename returned _ and io.save_with returned _ }

  {
    write_draft(folder, design)
    io.remove(chart_file(folder))
    io.rename(draft_file(folder), design_file(folder))
  } catch e {
    fail Failure { message: "Not saved: {e}" }
  }

  io.save_with(chart_file(folder), add => chart.write(design, add)) catch e {
    fail Failure { message: "The design is saved, but its chart isn't: {e}" }
  }
}

pub fn keep_draft(folder: Path, design: Design) {
  write_draft(folder, design) catch e { fail Failure { message: "can't keep your changes: {e}" } }
}

fn write_draft(folder: Path, design: Design) { io.save(draft_file(folder), design.to_json()) }

pub fn drop_draft(folder: Path) {
  io.remove(draft_file(folder)) catch e { fail Failure { message: "can't remove the draft: {e}" } }
}
