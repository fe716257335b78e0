# Notes

## Rules that must always hold
1. The front of the puzzle is my design, with no stitch added, moved or left out.
2. The key is one unbroken thread. It sews every stitch once, and changes sides after each.
3. Only the key's route fits the numbers on the puzzle, and without any one of them a second would.
4. The back is drawn as I'd see it with the cloth turned over. Stitches that cross on cloth cross on
   both sheets, those that don't touch there don't, and the key has the right thread on top.
5. I can tell every stitch from the others, and see which stitch a number belongs to.
6. Nothing on the puzzle but its numbers gives the order away.
7. The paper that it names is the smallest on which everything is inside the margins, and no stitch's
   number is under 6 points.
8. No input, however long, is read much past the limit of 20000 bytes.
9. The level is true: the method settles every stitch as the key has it within that level's limit,
   if it has one, and within no easier level's.
10. With the nudges I can finish within the easy limit, and none tells me what I could already have
    settled.
11. The printed seed, with the same title and without `--level`, gives me the same three files.
12. A run that's refused, or has no room to save, costs me no file.
13. Replacing a file keeps its permissions, and it's never more open while it's being saved.
14. A puzzle is never left with another puzzle's key or nudges.

## Other rules

### The chart and the route
- A chart may begin with one byte-order mark. Two are refused.
- Every byte counts toward a chart's limit, and a chart that's too long is refused ahead of any mistake
  in it.
- The thread begins and ends on the front, so the back always has one stitch fewer. The loose ends
  aren't stitches, and aren't drawn.
- A route sewn backward is another route, so every puzzle has at least one number. It needn't be 1.
- A back stitch can have any length and slope, and may lie right behind a front stitch. It only uses
  holes that the front does.

### The drawing
- The dark holes are just those that the needle goes through. They, the numbers and the arrows are
  above every thread.
- On the key, each number has an arrow that points along its thread, the way the needle goes. The
  puzzle has no arrows.
- A side can be read if threads keep off the other holes in use, and numbers keep off those holes,
  other threads and each other. An arrow keeps off the holes and other numbers, but may reach a thread
  that crosses its own. No thread touches another for more than about a third of its length, and a
  curved one that meets another soon leaves it, unless they share a hole.
- Two stitches that only touch on cloth may be drawn crossing or not: those that share a hole, lie
  along each other, or where one runs over the other's hole. Threads that only meet at a hole may lie
  either way. The back's threads are stacked as they're seen from the back.
- On the puzzle, threads are stacked by their numbers, and an unnumbered one lies as if it had the
  lowest number that its side doesn't print. Of two unnumbered threads, the one whose holes come later
  in reading order, as seen from the front, is on top.
- A crowded grid is spread out until it can be read. Only then, if the back's curves are untrue, the
  threads at fault are moved, and the grid is spread out as far as that needs. Each thread then passes
  every hole on the same side as on cloth, unless no spreading makes room for that.
- A back that can't be drawn both truly and clearly is too crowded, and another is tried. After eight
  backs, the design is refused.

### The page
- Each sheet is one whole page, with margins of 10 mm, turned whichever way draws it larger. Both get
  the same paper. If even A0 is too small, they're saved on A0, and the second line says to try a
  smaller grid.
- Numbers from 100 up are set smaller.
- The back is drawn beside the front, or below it if the cloth is more than twice as wide as tall.
- The drawing is centred across its page, and at the top. Its white border is part of it, so the ink
  stops short of the margins, and a narrow cloth is left of centre, in line with the text.
- The puzzle's level is on a line below its rules, with the warning about crossings to its right. The
  key shows neither.
- A long title is set smaller, to stay on one line of the page. If a font is so wide that it would
  still reach the margin, it's cut off there.

### Levels and nudges
- A nudge may be for a printed number, to give its direction. A later nudge may make an earlier one
  needless. An easy puzzle's nudges.txt is empty.
- `--level` stops early at the largest seed, 9223372036854775807. A seed that's too crowded is passed
  over, but counts as one of the 100. If they all are, the message is the one for a crowded design. If
  two levels are equally near the one that wasn't found, the easier is named, with its lowest seed.

### Saving
- Runs that share a folder take turns.
- All three files are written before any is replaced, so there has to be room for both sets.
- A file can't be written if there's no room, it's write-protected, a folder, a pipe or a device is in
  its place, or I couldn't give the new one its group. If several can't, only the first is named, in
  the order puzzle, key, nudges. A folder that had to be made then stays, empty.
- A new file gets the usual permissions. So does one that replaces a link, and what the link leads to
  is left alone.
- A chart that standard input is redirected from is kept from being replaced, just as a named one is.
- A run that's killed, or a disk that fails at the last moment, may leave a puzzle without its key or
  nudges. A killed run may also leave hidden drafts, such as `.key.svg.….saving~`, which the next run
  that saves there removes.

### Exit codes
- It's 1 for a mistake in the chart, a chart that's too long, a design that's too crowded or a level
  that isn't found.
- It's 2 for a wrong option, or a chart that can't be read or would be replaced.
- It's 3 if the files can't be saved.
- If they're saved, it's 0, even for sheets that are too large for A0. But if the closing lines then
  can't be printed, it's 101, or 141 for a closed pipe.
