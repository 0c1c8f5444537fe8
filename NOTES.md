# Notes

## Rules that must always hold
1. When I paint a cell, all of its partners take that color, all over the wall, and no other cell changes.
2. I'm only offered symmetries that fit my block's shape.
3. The counts match the whole wall. Each place is either counted once as a tile or left out once, even on a mirror line, and however openings overlap each other, the edge or a repeat that's cut off.
4. I never order fewer tiles than the wall needs plus my allowance for breakage.
5. A number that I can read in the panel is the whole number.
6. Trying something never costs me paint. Another symmetry destroys none of it, and adding a new opening and removing it gives back exactly the design that I had.
7. Undo gives me back exactly the design that I had.
8. What I save is what I get back.
9. The chart sets the saved design's wall, after a save and whenever the editor opens without "chart out of date". A setter who follows it puts every tile where the screen shows it, none in an opening, and uses exactly the counts. It gives each row once, in order, and each count beside its own color in any script. An "as" points only to earlier rows that are spelled out, and to as many as it stands for.
10. I don't lose a design unless I discard it. Quitting or a signal that can be caught keeps my only copy, so long as the folder can take a draft and no other design has replaced mine. A draft that says what it was made from never leads me to save over any other design.

## Other rules
These are the rules that neither SPEC.md nor README.md gives.

### The wall and its paint
- A wall's sides go up to 10,000 tiles, and so do an opening's. A block's go up to 1,000, and it may be larger than the wall.
- Repeats start at the wall's top left, so they're cut off at the right and the bottom.
- Mirrors and turns are centered on the block, or a quarter of it away. So a mirror runs through a line of tiles where the block's side is odd, and between two where it's even.
- Where partners were painted in different colors, the later paint shows, and the other stays underneath. Painting with the ground's color only covers paint, while erasing removes even what's hidden on the partners.
- Paint and openings that a smaller block or wall leaves out are kept and saved, and come back when it grows. Such an opening still counts toward the limit of 100.
- The panel says how many painted cells are hidden, which are those that are covered or outside the block. Paint that's beyond the wall's edge or in an opening doesn't count.
- When a new block makes the design a plain repeat, the editor says so.
- The allowance is a whole percentage from 0 to 100. It's rounded up for each color separately, and the ground is counted like any other color.
- Undo goes back even past a save. A new change ends what can be redone.

### Openings
- An opening's top left must be on the wall when it's added, and keeps its row and column whatever else changes. Enter alone adds nothing.
- Openings may touch, overlap, and run past the wall's right or bottom edge. The status line gives an opening's whole size.
- Adding an opening with the same top left and size as another changes nothing, not even which is the newest, and isn't refused at the limit.
- Painting or erasing in an opening changes the partners.

### The chart
- The order leaves out unused colors. A name is quoted if it has more than letters, spaces and hyphens, or is Color or Total.
- A name that has a right-to-left character is put between U+200E U+2068 and U+2069 U+200E, inside any quotes, and reads in the direction of its first letter. Digits and signs of such a script, as in `No. ١٢`, get marks only if the name also has a `[`, with which they could reorder the row.
- Openings are listed oldest first, each by just the part that's on the wall. In a row, gaps that touch are one gap, and each stretch of tiles is written as if the wall began at its first tile.
- "As" always points to the first repeat. A later repeat gets it if each row that it has on the wall has the same gaps as that row of the first, even if other openings make them.
- A repeat that the bottom edge cuts off names only the rows that it has. A single row is `Row 37: as row 1`, with its first number padded like any row's. Numbers in a range aren't padded, and none has commas.
- A blank line comes before the first repeat, and before each later one unless the block is one row tall or it would part two lines with "as". The instructions explain "skip", and then "as", only if the chart uses them.

### Saving
- A save that's cut short never makes the folder refuse to open. It may leave no chart, but never the chart of another design.
- The warning about the chart stays beside any notice, and never makes `q` ask. After a save that wrote the design but no chart, the changes count as saved, though "save and quit" stays open to say so.
- A save keeps the permissions of the design and the chart, and replaces the chart even if it's read-only. A draft, and a chart that was missing, get the design's permissions. A design that was missing gets the draft's, but its owner may always write it.
- A design is read-only if its permissions don't let its owner write, whoever runs the editor.
- If `design.json` is a link to another file in the folder, that file's permissions count, and a save replaces the link and leaves the file as it was. A link out of the folder is refused.
- A design or draft file that's damaged is refused, and left as it is.
- Only one editor at a time can have a folder open. If that folder is renamed or removed, the editor takes the one that then has its name when it next writes, or makes a new one. It writes nothing there if another editor has it.
- A save that's refused because somebody else's file arrived puts the chart and the draft back as they were. A draft that arrives as the design is being renamed into place, or later, is left beside it.

### Quitting and drafts
- Quitting goes by what's in the folder at that moment. The saved design counts as missing if `design.json` is damaged, can't be read or isn't a file, but not if it holds another design. If it's missing, `q` asks unless the draft holds the screen's design.
- `D` deletes the draft that was opened only if the question said so, and a saved design is still beside it. With no saved design, `D` leaves that draft as it was opened, even after a save that failed. `q` then doesn't ask if the screen shows that draft and it's still there, and an interruption keeps the screen's design as the draft, even a blank one.
- After an interruption, an editor that's busy has ten minutes to write the draft. A frozen terminal doesn't hold that up, so a small design on a working disk takes under five seconds, though keys that haven't been acted on may be left out. An editor that Ctrl-Z has stopped gets its signal when it's continued. A second `kill -INT` while the editor is still on the screen loses the changes.
- A draft belongs to the saved design that its editor had last opened or saved, or to none if there wasn't one. After a save that failed as it replaced the design, it belongs to both the old one and the new. Designs are compared by what they hold, and not by their files' dates or layout.
- A draft that's renamed to `design.json` opens as the saved design.

### The screen
- On a terminal with 16 colors or none, tiles show their digits from the start.
- A number in the panel that a dialog's edge or the terminal's would cut is replaced by an ellipsis, even in the rows above and below the dialog. So is a number in a color's name that's cut short.
- On a terminal that's too short for the panel, its last lines are left out. An ellipsis in the margin says so, and never covers a count's digit.
