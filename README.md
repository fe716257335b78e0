# One Thread, Front and Back

Makes one-stroke puzzles for stitchers. Give it a small front design, and it adds back stitches so
that one thread can sew it all, changing sides at every hole. The puzzle shows the front and the
mirrored back, with just enough stitches numbered to leave one route. The key numbers them all.

## Running it

    stet build
    tmp/main designs/heart.txt tmp/heart --title "Heart"

That saves puzzle.svg and key.svg in tmp/heart, and prints:

    Saved puzzle.svg and key.svg: 27 stitches, 2 numbered.
    Print both on A4 paper.

Add `--seed 2`, or any other number, to try another back for the same front. The same chart and seed
always give the same puzzle. In designs/, the crosses, house, boat and heart make short puzzles, and
the tulip and star make long ones.

## Printing

Each sheet is one whole page, upright or on its side, with 10 mm blank at every edge. Print it at
its true size (100%), and not "fit to page". The paper is the smallest of A4, A3, A2, A1 and A0 on
which every stitch's number, on both sheets, is 6 points or more.

| Paper | Roughly the largest grid, in holes across by holes down |
|-|-|
| A4 | 9 by 9, or 6 by 16, or a border of 19 by 4. All six samples fit. |
| A3 | 13 by 13, or 9 by 26, or a border of 26 by 7 |

A design may need larger paper if it's crowded, has curved back stitches, or has more than 50
stitches, since the numbers from 100 up are set smaller. If even A0 is too small, the sheets are
saved on A0, and the second line says to try a smaller grid.

## Drawing a design

A chart is a text file, or `-` for standard input:

    . o .
     / \
    o---o
    |   |
    o-o-o

- A hole is `o` or `.`, as you like. Holes go at every other character of every other line, starting
  with the first of each.
- A stitch is a straight run of `-`, `|`, `/` or `\` from one hole to another. `X` is two diagonals
  that cross. So `o-o-o` is two stitches, and `o---o` is one long one.
- A design has 2 to 60 stitches, on up to 26 by 26 holes. Its parts needn't touch.
- A chart has at most 20000 bytes, counting every one. A longer one is refused at once, ahead of any
  mistake in it.

The samples take well under a second. A design of 60 stitches usually takes a few seconds, but a
tangled one can take 40 or more, and there's no time limit. Outlines make the best puzzles. A solid
block of stitches may need more than a quarter of them numbered.

## How sure it is

**Proved,** whenever it makes a puzzle:
- The design has every stitch that the chart shows and no other, and no stroke is left over. Its
  stitches are all on the front, all different, and inside its grid. src/notation.stet says what a
  chart means.
- The key fits the numbers, and no other route does. No route can start on the back.
- Every number is needed. Without any one of them, a second route would fit.
- Each side is laid out with one thread for each of its stitches, from hole to hole inside the grid.
  On the back, left and right are swapped, and top and bottom aren't. The holes that are marked as
  in use are just those that the needle goes through.
- The layout is the same in whatever order the stitches were sewn.
- The puzzle's labels are just those numbers, with no arrows. The key's labels number every stitch
  in order, and name the hole that its arrow should point to. Each sheet is handed its own labels,
  and is saved under its own name.
- Both sheets are handed the same paper. Going by the sizes of their drawings and labels, it's the
  smallest on which, upright or on its side, every label comes to 6 points inside the margins.
  They're found too large only if no paper will do, and are then handed A0.

It's also proved that no run reads more than 20001 bytes of its input.

The proofs stop at the layout, the labels and the choice of paper. Writing those as SVG is only
tested.

**Checked on every run,** before anything is saved. It's proved that no sheets are made unless these
checks pass, and that the first two test just what's said here. The third's measuring is only tested.
- The key is one unbroken thread that sews every stitch once, and changes sides after each.
- The front is the design, and neither side has the same stitch twice.
- Both sides can be read. Threads keep off the other holes in use, and numbers keep off those holes,
  other threads and each other. An arrow keeps off the holes and other numbers, but may reach a
  thread that crosses its own. No thread touches another for more than about a third of its length,
  and a curved one that meets another soon leaves it, unless they share a hole.

**Only tested:**
- That every good chart is accepted, with a grid that reaches its farthest holes, and that a mistake
  is reported in the right place. Also that one of over 20000 bytes is refused, and nothing saved.
- That a puzzle is found which can be drawn clearly, and how soon.
- The SVG: that it shows the layout and the labels, which way the arrows point, the key's list, and
  that nothing else on the puzzle gives the order away. test/solve_sheets.py measures the sheets of
  fixed and random charts, and solves the smaller ones from their pictures alone.
- The page: that it has the chosen paper's size and is turned whichever way draws it larger, that
  the drawing is centred inside its margins, and that the second line names that paper. The same
  script measures this on every size of grid.
- Saving, and that a key is never left beside another puzzle, even if a run is cut short or two run
  at once. Also that saving harms neither the named chart nor what a link in the folder leads to.
