// The editor's state, and what the user can do to it. This module knows nothing about the screen.
import ./design { Change, Design, is_changed }
import ./entry { Field }
import ./grid { Cell, Spot }
import ./history { History, is_recorded, is_redone, is_undone }
import ./palette { Color, color_count, ground }
import ./pattern { Pattern }
import ./quitting { Question }
import ./save_state { SaveFailure, SaveState }
import ./symmetry { Symmetry }
import ./tally { Counts, counts_cover_the_wall, is_just_enough, places_left_out, tiles_on_wall }

pub type Dialog = symmetries(selected: Size) | prompt(Prompt) | quit(Question) | help

// `problem` is why the last try was refused.
pub data Prompt { field: Field, typed: Text = "", problem: Text = "" }

pub type App {
  history: History,
  pub readonly save_state: SaveState,
  // The question that the user answered with "discard".
  pub discarded_at: Question? = none,
  pub readonly pattern: Pattern,
  pub readonly counts: Counts,
  pub dialog: Dialog? = none,
  // What to tell the user about their last key.
  pub notice: Text = "",
  pub brush: Color = 1,
  // Whether tiles carry their color's digit, for shades that are hard to tell apart.
  pub shows_digits: Bool = false,
  pub readonly cursor: Spot = Spot { x: 0, y: 0 },
  // The spot at the top left of the screen.
  pub readonly corner: Spot = Spot { x: 0, y: 0 },
}
  // The tiles and the counts on the screen are never out of date.
  claim @history.design.is_shown_by(@pattern)
  claim every color in 0..color_count {
    @counts[color] == tiles_on_wall(@pattern, @history.design.wall, @history.design.openings, color)
  }
  // Whatever the user does to the design is a step that undo takes back.
  claim every method except [undo, redo] { is_recorded(old @history, @history) }
  // The cursor never leaves the wall.
  claim @cursor.x < @history.design.wall.width and @cursor.y < @history.design.wall.height
  // No other action, such as trying a symmetry or typing a setting, touches what was painted.
  claim every method except [paint, erase, undo, redo, change] {
    @history.design.strokes == old @history.design.strokes
  }
  // No other action, such as painting or trying a symmetry, touches the openings.
  claim every method except [enter, remove_opening, undo, redo, change] {
    @history.design.openings == old @history.design.openings
  }

const draft_notice = "These are the changes that you hadn't saved last time."

// The arguments are what was found in the folder. A draft opens in place of the saved design.
pub fn App.new(saved: Design? = none, draft: Design? = none, is_chart_stale: Bool = false) -> App {
  claim if (draft else saved) is some(found) { result.design() == found }

  design = draft else saved else Design.new()
  pattern = design.pattern()
  App {
    history: History.new(design),
    save_state: SaveState.new(saved, has_draft: draft is not none, is_chart_stale),
    pattern,
    counts: tally.count(pattern, design.wall, design.openings),
    notice: if draft is none { "" } else { draft_notice },
  }
}

pub fn App.design(self) -> read Design { @history.design }

pub fn App.has_unsaved_changes(self) -> Bool { @save_state.is_unsaved(@history.design) }

// Returns whether both the design and its chart were saved.
pub fn App.save(edit self, write: fn(Design) fails SaveFailure) -> Bool {
  write(@history.design) catch failure {
    @save_state.note_failed_save(@history.design, failure.progress)
    @notice = "{failure.message}"
    return false
  }

  @save_state.note_saved(@history.design)
  @notice = "Saved the design and its setting chart."
  true
}

// How many tiles of each color to order.
pub fn App.orders(self) -> Counts {
  claim every color in 0..color_count {
    is_just_enough(
      result[color],
      tiles_on_wall(@pattern, @design().wall, @design().openings, color),
      @design().allowance,
    )
  }

  tally.to_order(@counts, @design().allowance)
}

// How many of the wall's tiles the openings leave out.
pub fn App.left_out_count(self) -> Int {
  claim result == places_left_out(@design().wall, @design().openings)

  proof counts_cover_the_wall(@pattern, @design().wall, @design().openings)
  @design().wall.width * @design().wall.height - @counts.sum()
}

pub fn App.cursor_cell(self) -> Cell { @design().block.cell_at(@cursor) }

// Every spot on the wall that's a partner of the one under the cursor now has this color, and every
// other spot has the color that it had.
spec fn fills_wall(before: App, after: App, color: Color) -> Bool {
  (block, chosen) = (before.design().block, before.design().symmetry)
  cell = Cell { x: before.cursor.x % block.width, y: before.cursor.y % block.height }
  every spot: Spot {
    other = Cell { x: spot.x % block.width, y: spot.y % block.height }
    after.pattern.color_at(spot)
      == if chosen.pairs(block, cell, other) { color } else { before.pattern.color_at(spot) }
  }
}

pub fn App.paint(edit self) {
  claim fills_wall(old self, self, old @brush)
  claim is_changed(old @design(), @design(), :paint(old @cursor_cell(), old @brush))

  @change(:paint(@cursor_cell(), @brush))
}

pub fn App.erase(edit self) {
  claim fills_wall(old self, self, ground)
  claim is_changed(old @design(), @design(), :erase(old @cursor_cell()))

  before = @design().strokes.size
  @change(:erase(@cursor_cell()))
  erased = before - @design().strokes.size
  if erased > 1 {
    @notice = "Erased {erased} painted cells that are partners here. u undoes that."
  }
}

pub fn App.remove_opening(edit self) {
  claim is_changed(old @design(), @design(), :remove_opening(old @cursor))

  if @design().opening_at(@cursor) is none { @notice = "There's no opening here." }
  @change(:remove_opening(@cursor))
}

pub fn App.set_symmetry(edit self, chosen: Symmetry) {
  require chosen.fits(@design().block)
  claim is_changed(old @design(), @design(), :set_symmetry(chosen))

  @change(:set_symmetry(chosen))
}

// Steps forward or back through the symmetries that fit the block, going round at the ends.
pub fn App.try_symmetry(edit self, step: Int) {
  claim is_changed(old @design(), @design(), :set_symmetry(@design().symmetry))

  offered = symmetry.fitting(@design().block)
  @set_symmetry(offered[(@symmetry_position() + step).floor_mod(offered.size)])
}

// Where the design's symmetry is among those that fit its block.
pub fn App.symmetry_position(self) -> Size {
  symmetry.fitting(@design().block).find(@design().symmetry) else panic("a design's symmetry fits")
}

// How many painted cells are covered by a partner's paint, or are outside the block.
pub fn App.hidden_count(self) -> Size {
  @design().strokes.count(stroke => {
    cell = stroke.cell
    not @design().block.has(cell) or @pattern.rows[cell.y][cell.x] != stroke.color
  })
}

// Fails with an `entry.Refusal` if the text isn't a value for that field.
pub fn App.enter(edit self, field: Field, typed: Str) {
  claim if fails { @design() == old @design() }
  claim if succeeds {
    is_changed(old @design(), @design(), field.read(typed, old @design(), old @brush, old @cursor))
  }

  before = @design().symmetry
  @change(field.read(typed, @design(), @brush, @cursor))
  if @design().symmetry != before {
    @notice =
      "{before.title} doesn't fit that block, so this is a plain repeat. Your paint is kept."
  }
}

pub fn App.undo(edit self) {
  claim is_undone(old @history, @history)

  if not @history.undo() { @notice = "There's nothing to undo." }
  (@pattern, @counts, @cursor) = derived(@history.design, @cursor)
}

pub fn App.redo(edit self) {
  claim is_redone(old @history, @history)

  if not @history.redo() { @notice = "There's nothing to redo." }
  (@pattern, @counts, @cursor) = derived(@history.design, @cursor)
}

fn App.change(edit self, change: Change) {
  claim is_changed(old @design(), @design(), change)

  @history.apply(change)
  (@pattern, @counts, @cursor) = derived(@history.design, @cursor)
}

// What follows from a design that has changed. A smaller wall pulls the cursor in.
fn derived(design: Design, cursor: Spot) -> (Pattern, Counts, Spot) {
  pattern = design.pattern()
  (
    pattern,
    tally.count(pattern, design.wall, design.openings),
    design.wall.nearest_spot(cursor.x, cursor.y),
  )
}

// The cursor stops at the wall's edges.
pub fn App.move_by(edit self, dx: Int, dy: Int) {
  @cursor = @design().wall.nearest_spot(@cursor.x + dx, @cursor.y + dy)
}

// Scrolls as little as it takes to show the cursor, on a screen with room for this many tiles.
pub fn App.scroll_to_cursor(edit self, across: Size, down: Size) {
  claim if across > 0 { @corner.x <= @cursor.x < @corner.x + across }
  claim if down > 0 { @corner.y <= @cursor.y < @corner.y + down }

  @corner = @design().wall.nearest_spot(
    first_shown(@corner.x, @cursor.x, across, @design().wall.width),
    first_shown(@corner.y, @cursor.y, down, @design().wall.height),
  )
}

fn first_shown(first: Int, cursor: Int, room: Size, length: Int) -> Int {
  if room == 0 { return first }
  min(first.clamp(cursor - room + 1, cursor), length - room)
}
