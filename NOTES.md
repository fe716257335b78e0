# Notes

## Open questions
- **Is the drawing's own white border part of the drawing?** Here it is, as in the ticket's figures
  of 4.4 and 2.3 points. So the ink stops short of the 10 mm margins, and a narrow cloth is left of
  centre, in line with the text. Without the border, numbers would be a few percent larger, and a
  design that just misses a paper would fit it.

## Rules that must always hold
1. The front of the puzzle is my design, with no stitch added, moved or left out.
2. The key is one unbroken thread. It sews every stitch once, and changes sides after each.
3. Only one route fits the numbers on the puzzle, and it's the key's.
4. I'm given no number that I don't need: without any one of them, a second route would fit.
5. The back is drawn as I'd see it with the cloth turned over.
6. I can tell every stitch from the others, and see which stitch a number belongs to.
7. Nothing on the puzzle but its numbers gives the order away.
8. When I print on the paper that it names, everything is inside the margins, and no stitch's number
   is under 6 points.
9. I'm never sent to larger paper than the drawing needs.
10. No input, however long, is read much past the limit of 20000 bytes.

## Other rules
- The thread begins and ends on the front, so the back always has one stitch fewer. The loose ends
  aren't stitches, and aren't drawn.
- The cloth is turned over from left to right, like the page of a book.
- A chart may begin with one byte-order mark. Two are refused.
- A route sewn backward is another route, so every puzzle has at least one number.
- Stitch 1 isn't always numbered, since that number is often not needed.
- A back stitch can have any length and slope, and may lie right behind a front stitch. It only uses
  holes that the front does.
- A back stitch that would run over a hole that's in use is drawn curving around it.
- A crowded grid is spread out. If that isn't enough, another back is tried, and after eight backs
  the design is refused and nothing is saved.
- On the key, each number has an arrow that points along its thread, the way the needle goes.
- The back is drawn beside the front, or below it if the cloth is more than twice as wide as tall.
- A drawing that doesn't fill its page's height is at the top.
- A long title is set smaller, to stay on one line of the page. If a font is so wide that it would
  still reach the margin, it's cut off there.
- A run makes its folder if need be, and replaces any puzzle.svg and key.svg there. If either is a
  link, the link is replaced, and what it leads to is left alone. If saving fails partway, the
  folder may be left with a puzzle and no key. Runs that share a folder take turns.
- A run is refused if the chart that it names is the folder's puzzle.svg or key.svg. That isn't
  checked for a chart on standard input.
- The exit code is 1 for a mistake in the chart, a chart that's too long or a design that's too
  crowded, 2 for a wrong option or a chart that can't be read or would be replaced, and 3 if the
  sheets can't be saved. Sheets that are too large even for A0 still give 0. If only the closing
  lines can't be printed, it's 101, or 141 for a closed pipe, and the sheets are saved.
