// A Session runs the view with no terminal.
import extra/tui { Frame }
import ./model { Action, Hole, Model }

type Editor { app: App, session: ui.Session }

fn Editor.new(size: (Int, Int) = (80, 24)) -> Editor {
  Editor { app: App.new(), session: ui.Session.new(size) }
}

fn beside_saved_design(app: App) -> Situation {
  Situation {
    folder: :has_saved_design,
    has_unsaved_changes: app.has_unsaved_changes(),
    has_own_draft: false,
    is_in_draft: false,
    is_in_restored_draft: false,
  }
}

fn Editor.frame(edit self) -> Frame {
  @session.render((edit provider) => with ui.View = edit provider {
    show(edit @app, _ => {}, beside_saved_design)
  })
}

// Types the keys, and returns the text that's then on the screen.
fn Editor.press(edit self, keys: Str) -> Text {
  @session.send_keys(keys, uses_alt: false)
  @frame().text()
}

// Returns the cursor's column and row on the screen, in tiles.
fn cursor_on(screen: Str) -> (Int, Int)? {
  for row, line in screen.lines() {
    if line.cut_text("[]") is (before, some(_)) { return (before.char_count() / 2, row) }
  }

  none
}

test "arrows and letters move the cursor, which stops at the wall's edges" {
  var editor = Editor.new()
  expect cursor_on(editor.press("\x1b[C\x1b[C\x1b[B")) == (2, 1)
  expect editor.press("ljjk").contains("Row 3, column 4")
  expect editor.press("hhhhhhkkkk").contains("Row 1, column 1")
  expect editor.press("\x1b[1;2C\x1b[1;2B").contains("Row 13, column 13")
  expect editor.press("l".repeat(70) + "j".repeat(40)).contains("Row 36, column 60")
}

test "the wall scrolls only when the cursor would leave the screen" {
  var editor = Editor.new()
  expect cursor_on(editor.press("j".repeat(21))) == (0, 21) and editor.app.corner.y == 0
  expect cursor_on(editor.press("jj")) == (0, 21) and editor.app.corner.y == 2
  expect cursor_on(editor.press("k")) == (0, 20) and editor.app.corner.y == 2
}

test "a larger terminal shows more of the wall, and not blank space" {
  var editor = Editor.new()
  _ = editor.press("j".repeat(35))
  editor.session.resize((80, 60))
  expect cursor_on(editor.press("")) == (0, 35)
}

// Returns the top left of the screen, with the grout blanked out.
fn corner_of(screen: Str, across: Size, down: Size) -> List<Text> {
  screen.replace("▕", " ").lines().first_items(down).map(line => {
    line.char_list().first_items(2 * across).map(char => "{char}").join("")
  })
}

test "the block is outlined, and the cursor's partners are dotted" {
  var editor = Editor.new()
  expect corner_of(editor.press("llj"), 15, 4) == [
    "┌──────────────────────┐      ",
    "│   []            •    │    • ",
    "│ •                 •  │  •   ",
    "│                      │      ",
  ]
}

test "the outline follows the cursor into the next repeat" {
  var editor = Editor.new()
  screen = editor.press("ljL")
  expect screen.contains("Row 2, column 14")
  expect corner_of(screen, 15, 2)
    == ["                        ┌─────", "  •                 •   │ []  "]
}

test "an oblong block is outlined, and Shift moves by its width or its height" {
  var editor = Editor.new()
  screen = editor.press("b5 3\ra25\rLJ")
  expect screen.contains("Row 4, column 6")
  expect screen.contains("Block     5 × 3") and screen.contains("Breakage  25%")
  expect corner_of(screen, 11, 7)[3..] == [
    "•         []───────┐• ",
    "          │        │  ",
    "          └────────┘  ",
    "•         •         • ",
  ]
}

// The background of each tile in a row of the screen.
fn tile_shades(runs: [tui.Run]) -> List<tui.Color> {
  columns = runs.flat_map(run => List.filled(run.text.char_count(), run.style.background))
  columns.chunks(2).map(pair => pair[0])
}

test "a painted cell appears in every repeat, and erasing any partner removes it" {
  var editor = Editor.new()
  expect editor.press("l4 ").contains("column 2: Gold")
  shades = tile_shades(editor.frame().runs()[0])
  for x in 0..24 {
    expect (shades[x] == :rgb(230, 178, 48)) == [1, 10, 13, 22].has(x)
  }

  expect editor.press("Lhhh").contains("column 11: Gold")
  expect editor.press("x").contains("column 11: Ivory") and editor.app.design().strokes.is_empty()
}

test "a scrolled wall shows its paint, digits, dots and outline in their places on the wall" {
  var editor = Editor.new()

  // The screen has room for 25 tiles by 22, so this scrolls by 3 and 4.
  screen = editor.press(" " + "l".repeat(27) + "j".repeat(25) + "d")
  expect screen.contains("Row 26, column 28") and cursor_on(screen) == (24, 21)
  for row, runs in editor.frame().runs().first_items(22) {
    for column, shade in tile_shades(runs).first_items(25) {
      is_painted = [8, 9, 20, 21].has(column) and [7, 8, 19, 20].has(row)
      expect shade == if is_painted { :rgb(30, 70, 160) } else { :rgb(236, 228, 208) }
    }
  }

  expect corner_of(screen, 25, 22)[19..] == [
    "                1 1                     1 1       ",
    "                1 1                     1 ┌1──────",
    "•         •             •         •       │     []",
  ]
}

test "d shows each painted tile's digit" {
  var editor = Editor.new()
  expect corner_of(editor.press("lj7 ld"), 15, 2)[1] == "│ 7 []            • 7  │  7 • "
}

// Returns the two numbers that follow this name in the side panel.
fn counts_of(screen: Str, name: Str) -> Text {
  line = screen.lines().first_where(line => line.contains(" {name} ")) else panic("no {name}")
  line.words().list().last_items(2).join(" ")
}

test "the panel counts each color as it's painted" {
  var editor = Editor.new()
  expect counts_of(editor.press(""), "Ivory") == "2,160 2,376"

  // Fifteen repeats, each with four tiles on its diagonals and eight off them.
  screen = editor.press(" l3 ")
  expect counts_of(screen, "Cobalt") == "60 66" and counts_of(screen, "Terracotta") == "120 132"
  expect counts_of(screen, "Ivory") == "1,980 2,178" and counts_of(screen, "Total") == "2,160 2,376"
  expect screen.contains("▶ 3  Terracotta")
}

test "trying every symmetry in turn comes back to the same design" {
  var editor = Editor.new()
  before = editor.press(" l2 j3 ")
  design = copy editor.app.design()
  expect editor.press("t").contains("Mirrored pinwheels")
  expect editor.press("t").contains("p1, 1 of 20 that fit")
  expect editor.press("TT") == before
  expect editor.press("t".repeat(20)) == before and editor.app.design() == design
}

test "the panel says when a symmetry hides some paint" {
  var editor = Editor.new()
  expect not editor.press("ttl hj2 ").contains("hidden")
  screen = editor.press("TT")
  expect screen.contains("1 painted cell is hidden") and counts_of(screen, "Cobalt") == "0 0"
  expect counts_of(editor.press("tt"), "Cobalt") == "15 17"
}

test "the panel says when a smaller block hides some paint" {
  var editor = Editor.new()
  expect editor.press("lllll j b4\r").contains("2 painted cells are hidden")
  expect not editor.press("b12\r").contains("hidden")
}

test "a name or a shade goes to the chosen color alone" {
  var editor = Editor.new()
  _ = editor.press("4nOchre\rcnavy\r ")
  expect tile_shades(editor.frame().runs()[0])[11] == :rgb(0, 0, 128)
  screen = editor.press("1 ")
  expect screen.contains("4  Ochre") and screen.contains("1  Cobalt")
  expect tile_shades(editor.frame().runs()[0])[11] == :rgb(30, 70, 160)
}

test "the panel shows each color's digit on the shade that it paints" {
  color = each(0..10)
  var editor = Editor.new()
  runs = editor.frame().runs()[7 + color]
  swatch = runs.first_where(run => run.text == " {color} ") else panic("{color} isn't listed")
  _ = editor.press("{color} ")
  expect swatch.style.background == tile_shades(editor.frame().runs()[0])[11]
}

test "Enter paints and Delete erases, as Space and x do" {
  var editor = Editor.new()
  expect editor.press("\r").contains("column 1: Cobalt")
  expect editor.press("\x1b[3~").contains("column 1: Ivory")
}

test "the menu chooses a symmetry at Enter, and not at Escape" {
  var editor = Editor.new()
  expect editor.press("m").contains("Symmetries for 12 × 12")
  expect not editor.press("\x1b[A\x1b").contains("Symmetries for")
  expect editor.app.design().symmetry == :kaleidoscope

  expect not editor.press("m\x1b[A\r").contains("Symmetries for")
  expect editor.app.design().symmetry == :quarter_turn and editor.app.design().strokes.is_empty()
}

test "undo takes back paint, erasing and symmetries, and redo brings them again" {
  var editor = Editor.new()
  blank = editor.press("")
  painted = editor.press(" ")
  tried = editor.press("tt")
  erased = editor.press("x")
  expect editor.press("u") == tried and editor.press("uu") == painted and editor.press("u") == blank
  expect editor.press("u").contains("There's nothing to undo.")
  expect editor.press("rrrr") == erased
  expect editor.press("r").contains("There's nothing to redo.") and editor.press("h") == erased
}

test "undo keeps a setting that was made before the step that it takes back" {
  var editor = Editor.new()
  _ = editor.press(each("nNavy\r", "cnavy\r", "a25\r", "w9 7\r", "b5\r", "t") + " l")
  before = copy editor.app.design()
  _ = editor.press(" u")
  expect editor.app.design() == before
}

test "the wall, the block, the allowance and a color's name can be set" {
  var editor = Editor.new()
  screen = editor.press("w10x7\rb3\ra50\rnLapis\rcnavy\rlj ")
  expect screen.contains("Wall      10 × 7") and screen.contains("Block     3 × 3")
  expect counts_of(screen, "Lapis") == "6 9" and counts_of(screen, "Ivory") == "64 96"
  expect editor.press("c").contains("#000080")
}

test "a value that's refused can be corrected, and Escape or an empty one changes nothing" {
  var editor = Editor.new()
  before = editor.press("")
  expect editor.press("w5\x1b") == before and editor.press("w\r") == before
  expect editor.press("w5 0\r").contains("Type two whole numbers from 1 to 10000.")
  expect editor.press("\x7f4\r").contains("Wall      5 × 4")
}

test "a smaller wall pulls the cursor in" {
  var editor = Editor.new()
  expect cursor_on(editor.press("LLLLJJw3 2\r")) == (2, 1)
  expect cursor_on(editor.press("uLLLLJJr")) == (2, 1)
}

test "an odd oblong block is offered only what fits it" {
  var editor = Editor.new()
  screen = editor.press(" b5 3\r")
  expect screen.contains("Kaleidoscope doesn't fit that block")
    and screen.contains("1 of 5 that fit")
  menu = editor.press("m")
  expect menu.contains("Mirrors both ways")
    and not menu.contains("Glides")
    and not menu.contains("Quarter")
  expect editor.press("\x1bu").contains("p4m, 19 of 20 that fit")
}

test "t, T and the menu each reach every symmetry that fits the block, and no other" {
  (sides, fitting_count) = each(("3 2", 7), ("2 3", 7), ("3 3", 10), ("4 2", 14), ("2 2", 20))
  next = each("t", "T", "m")
  var editor = Editor.new(), reached = Set<Text>()
  _ = editor.press("b1 2\rb{sides}\r")
  for at in 0..fitting_count {
    _ = editor.press(if next == "m" { "m{if at == 0 { "" } else { "\x1b[B" }}\r" } else { next })
    reached.add(editor.app.design().symmetry.name)
  }

  expect reached.size == fitting_count
  expect editor.press("").contains("of {fitting_count} that fit")
}

test "q asks first only if the design differs from what's saved" {
  var editor = Editor.new()
  _ = editor.press(each("q", " sq", " uq", " s2 uq", " qs", " qD"))
  expect editor.session.has_quit()

  editor = Editor.new()
  expect editor.press(each(" q", " suq", "tq", " qqd")).contains("Save your changes?")
  expect editor.press("\x1b").contains("(unsaved changes)") and not editor.session.has_quit()
}

test "? lists the keys, which do nothing until the list is closed" {
  var editor = Editor.new()
  before = editor.press("")
  help = editor.press("?")
  expect help.contains("Move one tile") and help.contains("the block that repeats")
  expect editor.press(" t\x1b") == before
}

test "erasing says so when it also removes paint that was hidden" {
  var editor = Editor.new()
  expect editor.press("l hj2 x").contains("Erased 2 painted cells")
  expect editor.press("u").contains("1 painted cell is hidden")
}

// A wall of 60 by 36, with 1,980 Ivory, 60 Cobalt and 120 Terracotta.
fn painted_editor() -> Editor {
  var editor = Editor.new()
  _ = editor.press(" l3 h")
  editor
}

// The numbers under Need for Ivory, Cobalt, Terracotta, Gold and the total.
fn needs(screen: Str) -> Text {
  ["Ivory", "Cobalt", "Terracotta", "Gold", "Total"]
    .map(name => "{counts_of(screen, name).cut(' ').0}")
    .join(" ")
}

test "openings that overlap are left out once, and O removes the newest first" {
  var editor = painted_editor()
  one = editor.press("o5 x 14 at 1, 27\r")
  expect needs(one) == "1,910 60 120 0 2,090" and counts_of(one, "Total") == "2,090 2,299"
  expect one.contains("Row 1, column 1: Cobalt  (unsaved changes)")
  expect one.contains(" 70 tiles left out")

  two = editor.press("o10 x 4 at 11, 30\r")
  expect needs(two) == "1,890 56 112 0 2,058" and two.contains(" 102 tiles left out")

  expect editor.press("JkkLLlllll").contains("Row 11, column 30: opening 10 × 4")
  back = editor.press("O")
  expect needs(back) == needs(one) and back.contains("Row 11, column 30: opening 5 × 14")
  expect needs(editor.press("O")) == "1,980 60 120 0 2,160"
  expect editor.press("O").contains("There's no opening here.")
  expect needs(editor.press("uu")) == "1,890 56 112 0 2,058"
}

test "paint in an opening reaches its partners, isn't hidden, and shows once that's removed" {
  var editor = painted_editor()
  screen = editor.press("o12\rjj4 ")
  expect needs(screen) == "1,736 56 112 112 2,016" and not screen.contains("hidden")

  removed = editor.press("tTO")
  expect needs(removed) == "1,860 60 120 120 2,160" and removed.contains("Row 3, column 1: Gold")
  expect needs(editor.press("ux")) == "1,848 56 112 0 2,016"
}

test "an opening can take the whole wall, and adding it again isn't a step" {
  var editor = painted_editor()
  screen = editor.press("o60 x 36\r")
  expect needs(screen) == "0 0 0 0 0" and counts_of(screen, "Total") == "0 0"
  expect screen.contains(" 2,160 tiles left out")
  expect editor.press("o60 x 36\r") == screen
  expect needs(editor.press("u")) == "1,980 60 120 0 2,160"
}

test "an opening that's refused changes nothing, and the whole reason shows" {
  (typed, reason) = each(
    ("0 x 5", "from 1 to 10000."),
    ("10001 x 5", "from 1 to 10000."),
    ("5 x 5 at 0, 1", "columns 1 to 60."),
    ("5 x 5 at 37, 1", "columns 1 to 60."),
    ("5 x 5 at 1, 61", "columns 1 to 60."),
    ("5 x 5 at 3", "1, 27."),
  )
  var editor = painted_editor()
  before = editor.press("")
  expect editor.press("o\r") == before
  asked = editor.press("o{typed}")
  expect editor.press("\r").count(reason) == asked.count(reason) + 1
  expect editor.press("\x1b") == before
}

test "a design holds 100 openings, and then only one that it has is taken" {
  set_time_limit(120s)
  var editor = painted_editor()
  expect counts_of(editor.press("o5 x 5 at 36, 60\r"), "Cobalt") == "59 65"
  for width in 1..100 { editor.app.enter(:opening, "{width} x 1") }
  full = editor.press("")
  expect editor.app.design().openings.size == 100
  expect editor.press("o2 x 2\r").contains("up to 100 openings")
  expect editor.press("\x1b") == full and editor.press("o5 x 5 at 36, 60\r") == full
  expect editor.press("Oo2 x 2\r").contains("opening 2 × 2")
}

test "an opening is hatched, and shows the cursor and the outline but no digits or dots" {
  var editor = Editor.new()
  expect corner_of(editor.press("b4\rl7 do4 x 3 at 1, 3\r"), 8, 5) == [
    "┌─[]/─/┐////7   ",
    "│7  ///│////  7 ",
    "│7  ///│////  7 ",
    "└─7─7──┘  7 7   ",
    "  7 7     7 7   ",
  ]
  expect corner_of(editor.press("dl"), 8, 2) == ["┌─•─[]/┐////•   ", "│•  ///│////  • "]
}

test "without color, a place is hatched exactly if it's in an opening, whatever the block" {
  (block, digits) = (each("1", "1 3", "3 1", "2", "4"), each("", "d"))
  var editor = Editor.new()
  lines = corner_of(editor.press("b{block}\r {digits}o5 x 4 at 1, 2\ro3 x 2 at 2, 1\r"), 8, 6)
  for y, line in lines {
    for x, face in line.char_list().chunks(2) {
      is_open = (1 <= x <= 5 and y <= 3) or (x <= 2 and 1 <= y <= 2)
      expect face.has('/') == is_open
      expect not (is_open and face.any(char => char is '•' | '0'..='9'))
    }
  }
}

test "the whole panel and the list of keys fit at 80 by 24, even above a notice of two lines" {
  var editor = Editor.new()
  screen = editor.press("w10000\ro10000\rlllll j b4 3\r")
  expect screen.lines()[21].starts_with("Kaleidoscope doesn't fit") and not screen.contains("…")
  expect ["Plain repeat", " 100,000,000 tiles left out", "2 painted cells", "but kept."].all(
    it => screen.contains(it)
  )

  help = editor.press("?")
  expect ["╭ Keys", "Move one tile", "o, O", "gets no tiles", "close", "╰"].all(
    it => help.contains(it)
  )
}

test "the panel speaks of tiles left out only while there are some" {
  var editor = Editor.new()
  expect not editor.press("").contains("left out")
  expect editor.press("o5 at 36, 60\r").contains(" 1 tile left out")
  expect not editor.press("w59 36\r").contains("left out")
}

test "the largest counts are shown in full, however long a name is" {
  var editor = Editor.new()
  screen = editor.press("w10000\ra100\r0nCarrara white, honed and tumbled\r")
  expect counts_of(screen, "Carrara") == "100,000,000 200,000,000"
}

test "a terminal that's too short for the panel doesn't cut a digit off its last line" {
  (rows, name, counts) =
    each((10, "Ivory", "667 734"), (19, "Plum", "0 0"), (20, "Total", "667 734"))
  var editor = Editor.new((80, rows))

  // The ground's color covers the first paint, so the panel has a note below its total.
  screen = editor.press("w23 29\rl hj0 ")
  expect screen.contains("…") and counts_of(screen.replace("…", ""), name) == counts
}

test "a dialog doesn't make a count read as a smaller one" {
  var editor = Editor.new()
  help = editor.press(" l3 ?")
  expect help.contains("2,178") and help.contains("2,376")
  expect not help.contains("980") and not help.contains("160")

  prompt = editor.press("\x1bw400 x 300\ra")
  expect prompt.contains("7,370") and not prompt.contains("700")

  screen = editor.press("\x1b")
  expect counts_of(screen, "Terracotta") == "6,700 7,370"
  expect counts_of(screen, "Ivory") == "109,950 120,945"
}

// A number on the screen, from column `start` up to `end`.
data Number { digits: Text, start: Int, end: Int }

fn numbers_in(line: Str) -> List<Number> {
  var numbers = List<Number>(), start = 0
  for run in line.char_list().chunks_by(char => char.is_digit() or char == ',') {
    digits = run.map(char => "{char}").join("")
    end = start + tui.display_width(digits)
    if run.any(char => char.is_digit()) { numbers.push(Number { digits, start, end }) }
    start = end
  }

  numbers
}

// The dialog's first and last columns, and its first and last rows.
data Area { left: Int, right: Int, top: Int, bottom: Int }

fn dialog_on(screen: Str) -> Area? {
  lines = screen.lines()
  top = try lines.find_where(line => line.contains("╭"))
  (left, right) = (lines[top].cut_text("╭").0, lines[top].cut_text("╮").0)
  bottom = lines.find_where(line => line.contains("╰")) else panic("the dialog has no bottom")
  Area { left: tui.display_width(left), right: tui.display_width(right), top, bottom }
}

// The numbers in each row above the status line, apart from the dialog's own.
fn panel_numbers(screen: Str, rows: Int) -> List<List<Number>> {
  dialog = dialog_on(screen)
  List.filled_by(rows - 2, row => {
    numbers_in(screen.lines()[row]).filter(number => {
      not (dialog is some(it) and it.top <= row <= it.bottom and it.left < number.start < it.right)
    })
  })
}

// Each number that shows is one that its row really has, and they're in that row's order.
fn expect_whole(shown: [List<Number>], whole: [List<Number>]) {
  for row, numbers in shown {
    var rest = whole[row].map(number => number.digits)
    for number in numbers {
      expect rest.has(number.digits)
      rest = rest.split_off((rest.find(number.digits) else panic("it was found")) + 1)
    }
  }
}

test "at any size, under any dialog, each of the panel's numbers shows whole or not at all" {
  set_time_limit(120s)
  (dialog, wall) = (each("?", "m", "w", "q"), each("60 36", "400 300", "10000"))
  rows = each(24, 12, 5)

  // This hides twelve painted cells, gives two colors a name with a number in it, and leaves out
  // some tiles.
  var editor = Editor.new((200, 24))
  _ = editor.press("w{wall}\r{"j".repeat(11)}{" l".repeat(12)}b11\rHKlll")
  _ = editor.press(" nRAL 5002\rl3 n青色 407\r")
  whole = panel_numbers(editor.press("o40 x 30 at 2, 2\r"), 24)
  expect whole[18].map(number => number.digits) == ["1,200"]
  expect whole[19].map(number => number.digits) == ["12"]

  for columns in 1..=150 {
    editor.session.resize((columns, rows))
    bare = panel_numbers(editor.press(""), rows)
    screen = editor.press(dialog)
    shown = panel_numbers(screen, rows)
    expect_whole(bare, whole)
    expect_whole(shown, whole)

    // A number that's clear of the dialog's columns stays where it was.
    if dialog_on(screen) is some(area) {
      for row, numbers in bare {
        clear = numbers.filter(number => number.end <= area.left or number.start > area.right)
        expect clear.all(number => shown[row].has(number))
      }
    }

    _ = editor.press("\x1b")
  }
}

test "a name that's cut short doesn't show part of a number" {
  (letters, ending) = (each(1..12), each("", " matte"))
  var editor = Editor.new()
  line = editor.press("n{"x".repeat(letters)}12.5{ending}\r").lines()[8]
  fits = letters + 4 + min(ending.size, 1) <= 10
  expect line.contains("12.5") == fits and line.contains("x1") == fits
}

const any_keys = [
  "h", "j", "k", "l", "L", "J", "0", "1", "2", " ", " ", "x", "u", "r", "t", "T", "d", "m\x1b[A\r",
  "b3\r", "b4\r", "b4 3\r", "b1 2\r", "w7 5\r", "w2 9\r", "a15\r", "?\x1b", "o3 2\r", "O",
]

test "after any keys, the panel's counts are those of the tiles on the screen" (choices: List<u8>) {
  set_time_limit(120s)
  expect_counts_of_screen_after(choices.map(choice => any_keys[choice % any_keys.size]))
}

test "the panel's counts are those of the tiles on the screen once the first wall is back" {
  expect_counts_of_screen_after(["u", "u", " ", "o3 2\r"])
}

fn expect_counts_of_screen_after(presses: [Str]) {
  var editor = Editor.new()
  _ = editor.press("w11 10\rb4\r")
  for keys in presses { _ = editor.press(keys) }

  // Undo can bring back the first wall, and all 60 by 36 of it has to be in sight.
  if editor.app.design().wall.width == 60 { editor.session.resize((150, 38)) }
  frame = editor.frame()
  design = editor.app.design()
  shades = frame.runs()
    .first_items(design.wall.height)
    .flat_map(runs => { tile_shades(runs).first_items(design.wall.width) })
  panel = frame.text().lines().first_items(18).join("\n")
  for color in 0..10 {
    shade = design.palette.shade(color)
    seen = shades.count(it => it == :rgb(shade.red(), shade.green(), shade.blue()))
    ordered = (seen * (100 + design.allowance) + 99) / 100
    expect counts_of(panel, design.palette.name(color))
      == "{seen.with_commas()} {ordered.with_commas()}"
  }
}

// The wall's tiles, the status line and the panel's numbers are all the model's.
fn expect_to_show(edit editor: Editor, model: Model) {
  // Choosing a color clears any notice, which could cover the status line.
  // An ellipsis says that the note below the panel's total has no room.
  screen = editor.press("0").replace("…", " ")
  (sketch, tiles) = (model.sketch, model.sketch.tiles())
  here = match sketch.hole_at(model.x, model.y) {
    some(hole) => "opening {hole.width} × {hole.height}"
    none => sketch.names[tiles[model.y][model.x] else panic("it has a tile")]
  }

  expect screen.contains("Row {model.y + 1}, column {model.x + 1}: {here}")

  // A small terminal has no room for all of the status line, or for what's below the total.
  var roomy = Editor { app: editor.app, session: ui.Session.new((80, 24)) }
  whole = roomy.press("")
  expect whole.contains("(unsaved changes)") == (sketch != Model {}.sketch)

  // The panel is at the right of the wall's tiles, and its first line is the symmetry's title.
  (wall_text, some(_)) = screen.cut_text(" {sketch.symmetry.title}") else panic("no title")
  (across, down) = (wall_text.char_count() / 2, screen.lines().size - 2)
  (cursor_column, cursor_row) = cursor_on(screen) else panic("the cursor is out of sight")
  for row, runs in editor.frame().runs().first_items(down) {
    chars = screen.lines()[row].pad_end(2 * across).char_list()
    for column, shown in tile_shades(runs).first_items(across) {
      (x, y) = (model.x - cursor_column + column, model.y - cursor_row + row)
      is_on_wall = x < sketch.width and y < sketch.height
      color = if is_on_wall { tiles[y][x] } else { none }
      is_hatched = chars[2 * column..2 * column + 2].has('/')
      expect is_hatched == (is_on_wall and color is none and (x, y) != (model.x, model.y))
      shade = color.map(it => editor.app.design().palette.shade(it))
      expect shown == (shade.map(it => tui.Color.rgb(it.red(), it.green(), it.blue())) else :usual)
    }
  }

  var all_ordered = 0
  for color, name in sketch.names {
    needed = tiles.sum(row => row.count(it => it == color))
    ordered = (needed * (100 + sketch.allowance) + 99) / 100
    expect counts_of(screen, name) == "{needed.with_commas()} {ordered.with_commas()}"
    all_ordered += ordered
  }

  left_out = tiles.sum(row => row.count(it => it is none))
  area = sketch.width * sketch.height - left_out
  expect counts_of(screen, "Total") == "{area.with_commas()} {all_ordered.with_commas()}"
  expect whole.contains("left out") == (left_out > 0)
  expect left_out == 0 or whole.contains(" {left_out.with_noun("tile", "tiles")} left out")
}

type Actions = List<Action> where it.size <= 10

// This leaves paint that's covered and paint that's outside the block, on a wall that has scrolled.
const first_actions: List<Action> = [
  :set_wall(23, 29),
  :paint(1),
  :move(:right, 1),
  :paint(2),
  :jump(:down, 3),
  :paint(3),
  :jump(:right, 2),
  :paint(4),
  :set_block(4, 4),
  :paint(5),
]

test "after any keys, the screen shows what a plain model of the editor has" (actions: Actions) {
  set_time_limit(120s)
  var editor = Editor.new((48, 20)), model = Model {}
  for action in first_actions { model.act(action) }
  _ = editor.press(first_actions.map(action => action.keys()).join(""))
  for action in actions {
    _ = editor.press(action.keys())
    model.act(action)
    expect_to_show(edit editor, model)
  }

  // Paint that's hidden has been kept too.
  expect editor.app.design().strokes.map(it => (it.cell, it.color)) == model.sketch.paint

  // So have the openings that are off the wall, in their order.
  expect editor.app.design().openings.map(it => {
    Hole { x: it.top_left.x, y: it.top_left.y, width: it.width, height: it.height }
  }) == model.sketch.holes
}

test "a tiny terminal doesn't break it" {
  var editor = Editor.new((each(1, 2, 30, 33), each(1, 3, 10)))
  for keys in any_keys[..] + ["m", "\x1bw", "\x1b?", "\x1b q"] { _ = editor.press(keys) }
  editor.session.resize((80, 24))
  expect cursor_on(editor.press("\x1b")) is not none
}
