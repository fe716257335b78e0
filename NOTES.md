# Notes

## Rules that must always hold
1. The front of the puzzle is my design, with no stitch added, moved or left out.
2. The key is one unbroken thread. It sews every stitch once, and changes sides after each.
3. Only the key's route fits the numbers on the puzzle, and without any one of them a second would.
4. The back is drawn as I'd see it with the cloth turned over. Stitches that cross on cloth cross on
   both sheets, those that don't touch there don't, and the key has the right thread on top.
5. I can tell every stitch from the others, and see which stitch a number belongs to.
6. Nothing on the puzzle but its numbers gives the order away.
7. The paper that it names is the smallest on which everything is inside the margins, and no stitch's
   number is under 6 points.
8. No input, however long, is read much past the limit of 20000 bytes.
9. The level is true: the method settles every stitch as the key has it within that level's limit,
   if it has one, and within no easier level's.
10. With the nudges I can finish within the easy limit, and none tells me what I could already have
    settled.
11. The printed seed, without `--level`, gives me the same three files.
12. A run that's refused, or has no room to save, costs me no file.
13. Replacing a file keeps its permissions, and it's never more open while it's being saved.
14. A puzzle is never left with another puzzle's key or nudges.

## Other rules
- The thread begins and ends on the front, so the back always has one stitch fewer. The loose ends
  aren't stitches, and aren't drawn.
- The cloth is turned over from left to right, like the page of a book.
- A chart may begin with one byte-order mark. Two are refused.
- A route sewn backward is another route, so every puzzle has at least one number.
- Stitch 1 isn't always numbered, since that number is often not needed.
- A back stitch can have any length and slope, and may lie right behind a front stitch. It only uses
  holes that the front does.
- A back stitch that would run over a hole that's in use is drawn curving around it.
- If those curves are clear but untrue, the threads at fault are moved, and the grid is spread out as
  far as that needs, which may change the paper. Each thread then passes every hole on the same side
  as on cloth, unless no spreading makes room for that. A back whose first curves are too crowded
  isn't mended.
- On the puzzle, an unnumbered thread lies as if it had the lowest number that its side doesn't
  print. Of two unnumbered threads, the one whose holes come later in reading order, as seen from the
  front, is on top.
- A crowded grid is spread out. If that isn't enough, another back is tried, and after eight backs
  the design is refused and nothing is saved.
- On the key, each number has an arrow that points along its thread, the way the needle goes.
- The back is drawn beside the front, or below it if the cloth is more than twice as wide as tall.
- The white border is part of the drawing. So the ink stops short of the 10 mm margins, and a narrow
  cloth is left of centre, in line with the text.
- The puzzle's level is on a line below its rules, in that border, with the warning about crossings
  to its right. The key doesn't show the level.
- A nudge may be for a printed number, to give its direction. A later nudge may make an earlier one
  needless.
- With `--level`, a seed that's too crowded is passed over, but counts as one of the 100. If they all
  are, the message is the one for a crowded design. If two levels are equally near the one that
  wasn't found, the easier is named, with its lowest seed.
- A drawing that doesn't fill its page's height is at the top.
- A long title is set smaller, to stay on one line of the page. If a font is so wide that it would
  still reach the margin, it's cut off there.
- Runs that share a folder take turns.
- A file also counts as one that can't be written if a pipe or a device is in its place, or if I
  couldn't give the new one its group. If several can't, only the first is named, in the order puzzle,
  key, nudges.
- A folder that had to be made stays, empty, if the files then can't be saved.
- A run that's killed may leave hidden drafts, such as `.key.svg.….saving~`, each with its file's
  permissions. The next run that saves there removes them.
- The exit code is 1 for a mistake in the chart, a chart that's too long, a design that's too
  crowded or a level that isn't found, 2 for a wrong option or a chart that can't be read or would
  be replaced, and 3 if the files can't be saved. Sheets that are too large even for A0 still
  give 0. If only the closing lines can't be printed, it's 101, or 141 for a closed pipe, and the
  files are saved.
