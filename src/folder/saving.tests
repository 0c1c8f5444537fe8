import colors
import sim
import system { FakeDisk }
import ../grid { Block, Cell, Wall }
import ../opening { Openings }
import ../palette { Name }
import ../pattern { Stroke }
import ../samples { chart_of, design_after }
import ../scenes/hall { hall_chart, hall_design, hall_draft }
import ../symmetry { Symmetry }
import ../tally { Percent }
import ./leaving { settle_draft }
import ./loading { Contents, load }
import ./memory { Memory }
import ./reservation { reserve }

with Fs, Disk, FileInfo, FileControl = FakeDisk.new(), Reserved = reserve("hall")
with Remembered = Memory.new()

fn painted(color: Int) -> Design { design_after([:paint(Cell { x: 1, y: 0 }, color)]) }

fn keep_draft(folder: Path, design: Design) { settle_draft(folder, design, :write) }

test "any design loads as it was, whether it's kept as a draft or saved" (
  wall: Wall,
  block: Block,
  chosen: Symmetry,
  strokes: List<Stroke>,
  name: Text,
  shade: [u8; 3],
  allowance: Percent,
  openings: Openings,
) {
  var design = Design.new()
  design.apply(:set_wall(wall))
  design.apply(:set_block(block))
  if chosen.fits(block) { design.apply(:set_symmetry(chosen)) }
  for stroke in strokes { design.apply(:paint(stroke.cell, stroke.color)) }
  if Name.of(name) is some(valid) and design.palette.color_named(valid) is none {
    design.apply(:rename(3, valid))
  }

  design.apply(:set_shade(3, colors.rgb(shade[0], shade[1], shade[2])))
  design.apply(:set_allowance(allowance))
  for opening in openings { design.apply(:add_opening(opening)) }

  keep_draft("hall", design)
  expect load("hall") == Contents { saved: none, draft: design }

  save("hall", design)
  expect load("hall") == Contents { saved: design, draft: none }
}

test "a save keeps the paint that's covered or outside the block, in its order" {
  var design = Design.new()
  for (x, color) in [(11, 1), (3, 2), (0, 3), (1, 0)] {
    design.apply(:paint(Cell { x, y: 0 }, color))
  }

  design.apply(:set_block(Block { width: 4, height: 4 }))

  save("hall", design)
  expect load("hall").saved == design and load("hall").draft is none
}

test "whatever fails in a save, the design is the old one or the new, and any chart is its own" {
  (before, draft, after) = (painted(1), painted(2), painted(3))
  save("hall", before)
  keep_draft("hall", draft)

  is_saved = simulate(() => sim.with_crashes(() => {
    save("hall", after) catch _ { return false }
    true
  }))

  Disk.restart(Sim.below(9))

  found = load("hall").saved else panic("the design is gone")
  expect found == after or (found == before and not is_saved)
  expect if Fs.files.get(hall_chart) is some(text) {
    text == chart_of(found).bytes
  } else {
    not is_saved
  }

  // The editor opens the draft if there is one, so that must be the latest work.
  kept = load("hall").draft
  expect if found == after { kept is none or kept == after } else { kept == draft or kept == after }
}

// More than the changes that a save makes to the disk. Each test that tries a fault at every change
// checks that a fault this late misses the save.
pub const changes_in_a_save = 40

test "a power cut at any point of a save never leaves the chart of another design" {
  save("hall", painted(1))
  changes = each(0..=changes_in_a_save)
  Disk.power_loss_after = changes
  save("hall", painted(2)) catch _ { expect changes < changes_in_a_save }
  Disk.restart(each(0..6))

  found = load("hall").saved else panic("the design is gone")
  expect found == painted(1) or found == painted(2)
  if Fs.files.get(hall_chart) is some(text) { expect text == chart_of(found).bytes }
}

fn mode_of(file: Path) -> Int? { file_details.metadata(file, follow: true)?.mode }

test "a private design is still private after a save" {
  save("hall", painted(1))
  file_details.chmod(hall_design, 0o600)
  save("hall", painted(2))
  expect mode_of(hall_design) == 0o600
}

const writable_modes: List<Int> = [0o600, 0o640, 0o664, 0o644]

test "a save keeps each file's permissions, and a new draft or chart gets the design's" {
  (design_mode, chart_mode, has_draft) =
    (each(writable_modes), each(writable_modes + [0o444]), each(false, true))
  save("hall", painted(1))
  if has_draft { keep_draft("hall", painted(2)) }
  file_details.chmod(hall_design, design_mode)
  file_details.chmod(hall_chart, chart_mode)

  save("hall", painted(3))
  expect load("hall").saved == painted(3) and io.read_text(hall_chart) == chart_of(painted(3))
  expect mode_of(hall_design) == design_mode
  expect mode_of(hall_chart) == chart_mode

  keep_draft("hall", painted(4))
  expect mode_of(hall_draft) == design_mode

  io.remove(hall_chart)
  save("hall", painted(4))
  expect mode_of(hall_chart) == design_mode
  expect io.list_names("hall") == ["design.json", "setting-chart.txt"]
}

test "a design keeps any permissions that refuse a save, and its draft gets them" {
  mode = each(0, 0o044, 0o400, 0o444)
  save("hall", painted(1))
  file_details.chmod(hall_design, mode)
  expect save("hall", painted(2)) fails SaveFailure { progress: :refused, .. }

  // Or the library narrows the copy of a file's permissions that it can't read.
  Disk.ignores_modes = true
  keep_draft("hall", painted(2))
  expect mode_of(hall_design) == mode and mode_of(hall_draft) == mode
}

test "whatever fails in a save, nothing in a private design's folder can be read by others" {
  save("hall", painted(1))
  for name in io.list_names("hall") { file_details.chmod("hall/{name}", 0o600) }
  io.sync_tree("hall")  // Or the power cut could undo that.
  simulate(() => sim.with_crashes(() => {
    save("hall", painted(2)) catch _ {}
  }))

  Disk.restart(Sim.below(9))
  for name in io.list_names("hall") { expect mode_of("hall/{name}") == 0o600 }
}

test "a chart that's a link to somewhere out of reach is replaced like any other" {
  Fs.files["elsewhere/chart.txt"] = []
  file_details.make_symlink("../elsewhere/chart.txt", hall_chart)
  file_details.chmod("elsewhere", 0)
  save("hall", painted(1))
  expect io.read_text(hall_chart) == chart_of(painted(1))
}
