# Notes

## Rules that must always hold
1. When I paint a cell, all of its partners take that color, all over the wall, and no other cell changes.
2. I'm only offered symmetries that fit my block's shape.
3. The counts match the whole wall. Each place is either counted once as a tile or left out once, even on a mirror line, and however openings overlap each other, the edge or a repeat that's cut off.
4. I never order fewer tiles than the wall needs plus my allowance for breakage.
5. Trying another symmetry never destroys what I painted.
6. Undo gives me back exactly the design that I had.
7. What I save is what I get back, and the chart beside it sets that same wall.
8. A draft that says what it was made from never leads me to save over any other design.
9. When the editor opens without "chart out of date", any chart in the folder sets the saved design's wall.
10. A number that I can read in the panel is the whole number.
11. A setter who follows the chart puts every tile where the screen shows it, none in an opening, and uses exactly the counts.
12. An opening never costs me paint: adding a new one and removing it gives back exactly the design that I had.
13. The chart gives each of the wall's rows exactly once, in order, by itself or in a range.
14. A line with "as" points only to earlier rows that are spelled out, and to as many as it stands for.
15. Unless I discard it, quitting or a signal that can be caught never loses my only copy of a design, so long as the folder can take a draft and no other design has replaced mine.
16. A setter reads each count beside its own color, whatever script the names are in.

## Other rules
- A wall's sides go up to 10,000 tiles, and a block's up to 1,000.
- Repeats start at the wall's top left, so they're cut off at the right and the bottom. A block may be larger than the wall.
- Mirrors and turns are centered on the block, or a quarter of it away. So a mirror runs through a line of tiles where the block's side is odd, and between two where it's even.
- Painting a cell replaces only that cell's own paint. What was painted on its partners stays underneath, and the panel says how many painted cells are hidden.
- Where partners were painted in different colors, the later paint shows.
- Erasing removes the paint from the cell and from all of its partners, including hidden paint. Painting with the ground's color only covers it.
- Paint outside a block that has shrunk is kept and saved, and comes back when the block grows.
- Paint that's in the block but beyond the wall's edge is kept too, and the panel doesn't count it as hidden.
- An opening's size has the same limits as the wall's. Its top left must be on the wall when it's added, and is typed as a row and a column with a comma between. Enter alone adds nothing.
- Openings may touch, overlap, and run past the wall's right or bottom edge. The pattern runs on behind them.
- Adding an opening with the same top left and size as another changes nothing, not even which is the newest, and isn't refused at the limit.
- An opening keeps its row and column whatever else changes. What's outside a smaller wall is kept and saved, and comes back when the wall grows. Until then it still counts toward the limit of 100.
- The status line gives an opening's whole size. The chart lists, oldest first, just the part of each that's on the wall.
- Painting or erasing in an opening changes the partners as usual. An opening doesn't make paint count as hidden.
- In the chart, gaps that touch are one gap. Each stretch of tiles is written as if the wall began at its first tile, and "skip" is explained only if there is one.
- The chart spells out the first repeat down the wall. A later one is a single line with "as" if each of its rows has the same gaps as that row of the first, even if other openings make them. Otherwise all of its rows are spelled out, since "as" always points to the first repeat.
- A repeat that the bottom edge cuts off names, and is compared by, only the rows that it has. A single row is `Row 37: as row 1`, with its first number padded like any row's. Numbers in a range aren't padded, and none has commas.
- A blank line comes before the first repeat, and before each later one unless the block is one row tall or it would part two lines with "as". The instructions end by explaining "as" only if there is such a line.
- A chart that spells out every row, exactly as earlier versions wrote it for the saved design, isn't out of date unless it has right-to-left text. It's left as it is until the next save, which writes the shorter one.
- A design without openings is saved exactly as it was before there were openings. So older drafts still belong to it.
- If the symmetry doesn't fit a new block, the design becomes a plain repeat, and the editor says so.
- The allowance is a whole percentage from 0 to 100. It's rounded up for each color separately, and the ground is counted like any other color.
- There are always ten colors, and no two have the same name, even in another case. The chart leaves out unused ones, and quotes a name that has more than letters, spaces and hyphens, or is Color or Total.
- In the chart, a name that has a right-to-left character is put between U+200E U+2068 and U+2069 U+200E, inside any quotes. It reads in the direction of its first letter. Digits and signs of such a script, as in `No. ١٢`, get marks only if the name also has a `[`, with which they could reorder the row. A chart that has such a name without its marks is out of date.
- Undo goes back as far as when the design was opened, even past a save. A new change ends what can be redone.
- Quitting with unsaved changes asks first. After Ctrl-C, a closed terminal or a signal that can be caught, they're kept in the folder's `draft.json`, and opened next time. An editor that's busy has ten minutes to do that. A terminal that has stopped taking output doesn't hold that up, so a small design on a working disk takes under five seconds, though keys that haven't been acted on may be left out, and exiting still waits for the terminal. An editor that Ctrl-Z has stopped gets its signal when it's continued. A kill or a power cut loses them, and so does a second `kill -INT` while the editor is still on the screen.
- Quitting goes by what's in the folder at that moment. If the design that was opened or saved is missing, the screen's counts as unsaved: `q` asks unless the draft holds it, and an interruption keeps it as a draft. A `design.json` that's damaged, can't be read or isn't a file counts as missing. One that holds another design doesn't.
- With no saved design, quitting never removes the draft that was opened. `q` doesn't ask if the screen shows that draft and it's still there, `D` leaves it as it was opened, even after a save that failed, and an interruption keeps the screen's design as the draft, even a blank one.
- `D` deletes the draft that was opened only if the question said so, and a saved design is still beside it.
- A draft belongs to the saved design that its editor had last opened or saved, or to none if there wasn't one. After a save that failed as it replaced the design, it belongs to both the old one and the new. Designs are compared by what they hold, and not by their files' dates or layout.
- A draft that's renamed to `design.json` opens as the saved design.
- A save that's cut short never makes the folder refuse to open. It may leave no chart, but never the chart of another design. Saving again writes it.
- The warning about the chart stays beside any notice, and never makes `q` ask. After a save that wrote the design but no chart, the changes count as saved, though "save and quit" stays open to say so.
- A save keeps the permissions of the design and the chart, and replaces the chart even if it's read-only. A draft, and a chart that was missing, get the design's permissions. A design that was missing gets the draft's, but its owner may always write it.
- A design is read-only if its permissions don't let its owner write, whoever runs the editor. For a link, those are the permissions of the file that it leads to.
- If `design.json` is a link to another file in the folder, a save replaces the link and leaves that file as it was. A link out of the folder is refused.
- A design or draft file that's damaged is refused, and left as it is.
- Only one editor at a time can have a folder open. If that folder is renamed or removed, the editor takes the one that then has its name when it next writes, or makes a new one. It writes nothing there if another editor has it.
- The editor never replaces or removes a design or draft that something else put there while it was open. The save is refused until that file is moved away. That goes for one that arrives during a save too, but for the instants that README.md gives. Such a save puts the chart and the draft back as they were. A draft that arrives as the design is being renamed into place, or later, is left beside it.
- Changes that can't be kept as a draft are printed on the terminal.
- On a terminal with 16 colors or none, tiles show their digits from the start.
- A number in the panel that a dialog's edge or the terminal's would cut is replaced by an ellipsis, even in the rows above and below the dialog. So is a number in a color's name that's cut short.
- On a terminal that's too short for the panel, its last lines are left out. An ellipsis in the margin says so, and never covers a count's digit.
