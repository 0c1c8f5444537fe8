# Reviews

## 2027-01-06, at 659d257
Two small bugs. I found no wrong count, partner or chart row, and no panic.

### Bugs
1. **A design or draft that arrives during a save is destroyed, with no warning.**
   - Input: open a 10,000 × 10,000 wall with a fully painted block of 1,000 and 100 thin openings. Press `s`, and half a second later move another design onto `design.json`, as a program that syncs two computers might. Or move it onto `draft.json`.
   - Right answer: that file is kept. NOTES.md says "The editor never replaces or removes a design or draft that something else put there while it was open." It is kept if it arrives before `s`.
   - Seen: "Saved the design and its setting chart." The other design was replaced, or the other draft removed, and no file in the folder held it.
   - It takes bad timing. That save lasted 0.9 s. On a 60 × 36 wall I saw the same by moving the file in as soon as `.design.staged` appeared, which leaves about a millisecond on this disk.
2. **Two colors can have the same Turkish name in different cases.**
   - Input: in a new folder, name color 1 `Kırmızı` and color 2 `KIRMIZI`, its capitals. Paint with both, and save.
   - Right answer: the second name is refused, as `IVORY` is beside `Ivory`. NOTES.md says "no two have the same name, even in another case".
   - Seen: both are accepted, and the chart orders red on two lines. The counts are right, so narrowing the rule may be enough.

### For the owner to decide
None of these breaks a rule in README.md or NOTES.md, but each could hurt.
- **One opening can undo the one-page chart.** On a 120 × 96 wall with a block of 12, a 3 × 3 niche at 2, 2 spells out all 96 rows. That's the open question in NOTES.md. A door does nearly as much: 20 × 50 at 47, 10 spells out 72 rows, though rows 49 to 96 are the same repeat four times.
- **Erasing while you try a symmetry takes paint from the one before.** Paint two corners under a plain repeat, go to Kaleidoscope, erase one and go back: both are gone. A notice says so, and `u` undoes it.
- **A draft from an earlier version opens beside any design,** with just the usual notice, and `s` then replaces that design.
- **Unsaved changes can be lost.** `kill -9` loses all since the last save. So does closing the terminal while somebody else's `draft.json` is in the folder, since they're then printed where nobody can see them.
- **Notes that you add to the chart are lost at the next save.** The only warning is "chart out of date", on opening.
- **A name can differ from another by a character that doesn't show.** `Ivory` with a pasted zero-width space is accepted beside `Ivory`, and only its quotes in the chart tell them apart.

### What I tried
All of it was in the built program, on a terminal.
- 250 random sessions of 150 actions each, against a separate model of the symmetries, openings and undo. They ended on all 20 symmetries. The panel, the order and the wall that the chart sets all matched, and 132 of the charts had "as" lines.
- Opening each of those again, half of them after the version before the short chart had saved it. None was called out of date, and the next save gave the same short chart. Also the ticket's cases 1, 4 and 5, and the last lines of case 2.
- Odd names, shades, sizes and allowances, pasted keys, and terminals from 1 × 1 to 300 × 90.
- Design files that are cut short, doubled, read-only, linked or replaced. Two editors, a linked folder, one folder inside another, a pipe for input, Ctrl-C, Ctrl-Z and a closed terminal.
- Speed. With a million painted cells, it opens in 0.4 s, paints in 0.14 s and saves in 0.5 s. Undo slows as a session grows: 1 ms a step after 1,600 painted cells, and 33 ms after 10,000.

I didn't try a full disk, a power cut, or a user other than root.
