// A slow, plain editor to compare the real one with, written from README.md and NOTES.md. It keeps
// a copy of the design for every step, and looks up each tile by itself. It shares only the
// symmetries, which have a model of their own in symmetry.tests.
import ./grid { Block, Cell }
import ./palette { Color }
import ./symmetry { Symmetry }

// An allowance, in steps of 11%.
pub type Elevens = Int where 0 <= it <= 9
pub type Steps = Int where 1 <= it <= 4
pub type BlockSide = Int where 1 <= it <= 7
pub type WallSide = Int where 1 <= it <= 30

pub table Way | key: Str | dx: Int | dy: Int {
  left        | "h"      | -1      | 0
  down        | "j"      | 0       | 1
  up          | "k"      | 0       | -1
  right       | "l"      | 1       | 0
}

pub type Action =
  | move(Way, Steps)
  | jump(Way, Steps)
  | paint(Color)
  | erase
  | next_symmetry
  | previous_symmetry
  | set_block(BlockSide, BlockSide)
  | set_wall(WallSide, WallSide)
  | set_allowance(Elevens)
  | rename(Color, Steps)
  | add_opening(WallSide, BlockSide)
  | add_opening_at(BlockSide, WallSide, WallSide, WallSide)
  | remove_opening
  | undo
  | redo

// An opening that's refused leaves its prompt open, so Escape follows.
pub fn Action.keys(self) -> Text {
  match self {
    :move(way, steps) => way.key.repeat(steps)
    :jump(way, steps) => way.key.upper_ascii().repeat(steps)
    :paint(color) => "{color} "
    :erase => "x"
    :next_symmetry => "t"
    :previous_symmetry => "T"
    :set_block(width, height) => "b{width} {height}\r"
    :set_wall(width, height) => "w{width} {height}\r"
    :set_allowance(elevens) => "a{11 * elevens}\r"
    :rename(color, batch) => "{color}n{batch_name(color, batch)}\r"
    :add_opening(width, height) => "o{width} x {height}\r"
    :add_opening_at(width, height, row, column) => "o{width} x {height} at {row}, {column}\r\x1b"
    :remove_opening => "O"
    :undo => "u"
    :redo => "r"
  }
}

fn batch_name(color: Color, batch: Steps) -> Text { "{Char(u8('A' + color))}{batch}" }

pub data Hole { x: Int, y: Int, width: Int, height: Int }

pub data Sketch {
  width: Int = 60,
  height: Int = 36,
  block: Block = Block { width: 12, height: 12 },
  symmetry: Symmetry = :kaleidoscope,
  allowance: Int = 10,
  names: List<Text> = [
    "Ivory", "Cobalt", "Turquoise", "Terracotta", "Gold",
    "Charcoal", "Emerald", "Garnet", "Sky", "Plum",
  ],
  paint: List<(Cell, Color)> = [],
  holes: List<Hole> = [],
}

fn Sketch.cell(self, x: Int, y: Int) -> Cell { Cell { x: x % @block.width, y: y % @block.height } }

// The newest opening at this place.
pub fn Sketch.hole_at(self, x: Int, y: Int) -> Hole? {
  @holes.last_where(it => it.x <= x < it.x + it.width and it.y <= y < it.y + it.height)
}

// The color of every tile of the wall, by rows. An opening has none.
pub fn Sketch.tiles(self) -> List<List<Color?>> {
  var colors = Map<Cell, Color>()
  for (cell, color) in @paint {
    for partner in @symmetry.partners(@block, cell) { colors[partner] = color }
  }

  List.filled_by(@height, y => List.filled_by(@width, x => {
    if @hole_at(x, y) is none { some(colors.get(@cell(x, y)) else 0) } else { none }
  }))
}

fn Sketch.step_symmetry(edit self, step: Int) {
  offered = symmetry.fitting(@block)
  at = offered.find(@symmetry) else panic("the symmetry doesn't fit")
  @symmetry = offered[(at + step).floor_mod(offered.size)]
}

pub data Model {
  sketch: Sketch = Sketch {},
  past: List<Sketch> = [],
  future: List<Sketch> = [],
  x: Int = 0,
  y: Int = 0,
}

pub fn Model.act(edit self, action: Action) {
  var next = copy @sketch
  cell = next.cell(@x, @y)
  match action {
    :move(way, steps) => (@x, @y) = (@x + way.dx * steps, @y + way.dy * steps)
    :jump(way, steps) =>
      (@x, @y) = (@x + way.dx * steps * next.block.width, @y + way.dy * steps * next.block.height)
    :paint(color) => next.paint = next.paint.filter(it => it.0 != cell) + [(cell, color)]
    :erase => {
      partners = next.symmetry.partners(next.block, cell)
      next.paint = next.paint.filter(it => not partners.has(it.0))
    }
    :next_symmetry => next.step_symmetry(1)
    :previous_symmetry => next.step_symmetry(-1)
    :set_block(width, height) => {
      next.block = Block { width, height }
      if not next.symmetry.fits(next.block) { next.symmetry = :plain }
    }
    :set_wall(width, height) => (next.width, next.height) = (width, height)
    :set_allowance(elevens) => next.allowance = 11 * elevens
    :rename(color, batch) => next.names[color] = batch_name(color, batch)
    :add_opening(width, height) => next.holes.push_unique(Hole { x: @x, y: @y, width, height })
    :add_opening_at(width, height, row, column) => if row <= next.height and column <= next.width {
      next.holes.push_unique(Hole { x: column - 1, y: row - 1, width, height })
    }
    :remove_opening => next.holes = next.holes.filter(it => it != @sketch.hole_at(@x, @y))
    :undo => if @past.pop() is some(earlier) {
      @future.push(next)
      (@sketch, next) = (earlier, earlier)
    }
    :redo => if @future.pop() is some(later) {
      @past.push(next)
      (@sketch, next) = (later, later)
    }
  }

  if next != @sketch {
    @past.push(@sketch)
    (@sketch, @future) = (next, [])
  }

  (@x, @y) = (@x.clamp(0, @sketch.width - 1), @y.clamp(0, @sketch.height - 1))
}
