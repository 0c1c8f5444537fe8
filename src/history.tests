import colors
import ./grid { Block, Cell, Spot, Wall }
import ./palette { Color }
import ./samples { opening }
import ./symmetry
import ./tally { Percent }

// Few enough that steps often land on the same cell.
type Small = Int where 0 <= it < 4

type Step =
  | paint(Small, Small, Color)
  | erase(Small, Small)
  | pick(u8)
  | resize(Small, Small)
  | set_wall(Wall)
  | set_allowance(Percent)
  | rename(Color, Small)
  | set_shade(Color, u8)
  | add_opening(Small, Small, Small)
  | remove_opening(Small, Small)
  | undo
  | redo

test "undo and redo give the same designs as keeping a copy at every step" (steps: List<Step>) {
  var history = History.new(Design.new()), copies: List<Design> = [Design.new()], at = 0
  for step in steps {
    offered = symmetry.fitting(history.design.block)
    change: Change? = match step {
      :paint(x, y, color) => :paint(Cell { x, y }, color)
      :erase(x, y) => :erase(Cell { x, y })
      :pick(choice) => :set_symmetry(offered[choice % offered.size])
      :resize(x, y) => :set_block(Block { width: x + 1, height: y + 1 })
      :set_wall(wall) => :set_wall(wall)
      :set_allowance(allowance) => :set_allowance(allowance)
      :rename(color, batch) => :rename(color, "Color {color}, batch {batch}")
      :set_shade(color, red) => :set_shade(color, colors.rgb(red, 0, 0))
      :add_opening(x, y, size) => :add_opening(opening(size + 1, size + 1, y + 1, x + 1))
      :remove_opening(x, y) => :remove_opening(Spot { x, y })
      :undo => {
        expect history.undo() == (at > 0)
        at = max(at - 1, 0)
        none
      }
      :redo => {
        expect history.redo() == (at < copies.size - 1)
        at = min(at + 1, copies.size - 1)
        none
      }
    }

    if change is some(made) {
      history.apply(made)
      var next = copy copies[at]
      next.apply(made)
      if next != copies[at] {
        at += 1
        copies.truncate(at)
        copies.push(next)
      }
    }

    expect history.design == copies[at]
  }
}
