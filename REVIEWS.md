# Reviews

## 2027-01-06, at 7d2195e
A second review of the same code, which looked where the one below didn't. Two more bugs, and no panic.

### Bugs
1. **`kill` loses the unsaved changes if the terminal has stopped taking output.**
   - Input: open a new folder at 80 × 24, and press Space. Stop reading the terminal's output, as a frozen terminal or a stalled connection would, and press `L` and `H` 50 times each. Then send SIGTERM or SIGHUP, as you would to free the folder for another editor. Suspending the output with `tcflow(TCOOFF)` and sending SIGTERM does the same, with no more keys.
   - Right answer: the paint is in `draft.json`. NOTES.md says that unsaved changes are kept after "a signal that can be caught". Its ten minutes are for an editor that's busy, and this one has a single painted cell to write to a working disk.
   - Seen: the editor stayed for ten minutes, and then ended by the signal. The folder was empty, and the design wasn't printed.
   - The draft is kept if the terminal is read again in time, or is closed, or if no output was held up.
2. **With Hebrew or Arabic color names, the chart shows its numbers beside the wrong names and headings.**
   - Input: in a new folder, name color 0 `לבן` (white), 1 `כחול` (blue) and 3 `אדום` (red). Set the block to 12 x 1 and the wall to 60 x 1. Press `1`, Space, `l`, `3`, Space, `l`, Space and `s`. Look at the chart in a viewer that lays out right-to-left text. I used Pango and FriBidi.
   - Right answer: a setter reads 1 blue, 2 red and 9 white, and the order is for 50 white where 45 are needed (rules 11 and 4).
   - Seen, from left to right, with English in place of each name:

         Color  Need  Spare  Order
         50     5      45      WHITE

         Row 1: 5 times [1 WHITE 9 ,RED 2 ,BLUE]

     The row starts with "1 white", the colors are reversed, and blue has no count. The order's columns run against their headings, and Pango moves those lines to the right margin. Arabic names reverse the row in the same way.
   - The file's characters are in the right order, so a program that reads the chart gets the right wall.

### For the owner to decide
- **Looking at a draft can delete it.** Move one to `mine/` and open it, as README.md suggests. Change nothing, and press `q`. It asks "Save your changes?", and `D` removes the only copy.
- **Quitting doesn't notice that the saved design is gone.** Save, remove `design.json`, and press `q` or Ctrl-C. There's no question and no draft, though the screen had the last copy.
- **A save on a full disk can remove a chart that was right.** Change nothing, and press `s` with room for the design but not the chart. The old chart is gone, and the editor says so.
- **`Sky Blue` with two spaces is accepted beside the one with one,** and the chart quotes neither.

### What I tried
All of it was in the built program, on a terminal.
- 100 saves under `strace`, which gave a full disk, an I/O error or a signal at a chosen write, sync, rename or removal, each followed by opening and saving again. Also a limit on a file's size.
- 100 sessions of 900 random keys, with control keys, pastes, broken UTF-8 and resizing down to 0 × 0. Each then saved, and opened again with its chart up to date.
- 24 odd names for the folder. Renaming, removing or copying it while it's open, by a relative or absolute path, `.` or a link. A folder, a pipe or a link in place of each of its six files. A pipe as the design or the draft makes opening wait until Ctrl-C.
- Terminals with 256, 16 or no colors, keys straight after Esc, extreme shades and sizes, and a name of 100,000 characters.
- Held keys, on a busy machine. With 10,000 painted cells, 200 paints or undos take under half a second. With a million, the paints take 30 s and undoing them 60 s.

I didn't try a real full disk, a power cut, or a user other than root, or check the counts against a model again.

## 2027-01-06, at 659d257
Two small bugs. I found no wrong count, partner or chart row, and no panic.

### Bugs
1. **A design or draft that arrives during a save is destroyed, with no warning.**
   - Input: open a 10,000 × 10,000 wall with a fully painted block of 1,000 and 100 thin openings. Press `s`, and half a second later move another design onto `design.json`, as a program that syncs two computers might. Or move it onto `draft.json`.
   - Right answer: that file is kept. NOTES.md says "The editor never replaces or removes a design or draft that something else put there while it was open." It is kept if it arrives before `s`.
   - Seen: "Saved the design and its setting chart." The other design was replaced, or the other draft removed, and no file in the folder held it.
   - It takes bad timing. That save lasted 0.9 s. On a 60 × 36 wall I saw the same by moving the file in as soon as `.design.staged` appeared, which leaves about a millisecond on this disk.
2. **Two colors can have the same Turkish name in different cases.**
   - Input: in a new folder, name color 1 `Kırmızı` and color 2 `KIRMIZI`, its capitals. Paint with both, and save.
   - Right answer: the second name is refused, as `IVORY` is beside `Ivory`. NOTES.md says "no two have the same name, even in another case".
   - Seen: both are accepted, and the chart orders red on two lines. The counts are right, so narrowing the rule may be enough.

### For the owner to decide
None of these breaks a rule in README.md or NOTES.md, but each could hurt.
- **One opening can undo the one-page chart.** On a 120 × 96 wall with a block of 12, a 3 × 3 niche at 2, 2 spells out all 96 rows. That's the open question in NOTES.md. A door does nearly as much: 20 × 50 at 47, 10 spells out 72 rows, though rows 49 to 96 are the same repeat four times.
- **Erasing while you try a symmetry takes paint from the one before.** Paint two corners under a plain repeat, go to Kaleidoscope, erase one and go back: both are gone. A notice says so, and `u` undoes it.
- **A draft from an earlier version opens beside any design,** with just the usual notice, and `s` then replaces that design.
- **Unsaved changes can be lost.** `kill -9` loses all since the last save. So does closing the terminal while somebody else's `draft.json` is in the folder, since they're then printed where nobody can see them.
- **Notes that you add to the chart are lost at the next save.** The only warning is "chart out of date", on opening.
- **A name can differ from another by a character that doesn't show.** `Ivory` with a pasted zero-width space is accepted beside `Ivory`, and only its quotes in the chart tell them apart.

### What I tried
All of it was in the built program, on a terminal.
- 250 random sessions of 150 actions each, against a separate model of the symmetries, openings and undo. They ended on all 20 symmetries. The panel, the order and the wall that the chart sets all matched, and 132 of the charts had "as" lines.
- Opening each of those again, half of them after the version before the short chart had saved it. None was called out of date, and the next save gave the same short chart. Also the ticket's cases 1, 4 and 5, and the last lines of case 2.
- Odd names, shades, sizes and allowances, pasted keys, and terminals from 1 × 1 to 300 × 90.
- Design files that are cut short, doubled, read-only, linked or replaced. Two editors, a linked folder, one folder inside another, a pipe for input, Ctrl-C, Ctrl-Z and a closed terminal.
- Speed. With a million painted cells, it opens in 0.4 s, paints in 0.14 s and saves in 0.5 s. Undo slows as a session grows: 1 ms a step after 1,600 painted cells, and 33 ms after 10,000.

I didn't try a full disk, a power cut, or a user other than root.
