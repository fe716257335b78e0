# One Thread, Front and Back

Makes one-stroke puzzles for stitchers. Give it a small front design, and it adds back stitches so
that one thread can sew it all, changing sides at every hole. The puzzle shows the front and the
mirrored back, with just enough stitches numbered to leave one route. The key numbers them all.

## Running it

    stet build
    tmp/main designs/heart.txt tmp/heart --title "Heart"

That saves puzzle.svg and key.svg in tmp/heart, and prints:

    Saved puzzle.svg and key.svg: 27 stitches, 2 numbered.

Add `--seed 2`, or any other number, to try another back for the same front. The same chart and seed
always give the same puzzle. In designs/, the crosses, house, boat and heart make short puzzles, and
the tulip and star make long ones.

## Drawing a design

A chart is a text file, or `-` for standard input:

    . o .
     / \
    o---o
    |   |
    o-o-o

- A hole is `o` or `.`, as you like. Holes go at every other character of every other line, starting
  with the first of each.
- A stitch is a straight run of `-`, `|`, `/` or `\` from one hole to another. `X` is two diagonals
  that cross. So `o-o-o` is two stitches, and `o---o` is one long one.
- A design has 2 to 60 stitches, on up to 26 by 26 holes. Its parts needn't touch.

The samples take well under a second, and a design of 60 stitches can take about 15. Outlines make
the best puzzles. A solid block of stitches may need more than a quarter of them numbered.

## How sure it is

**Proved,** of the stitches and numbers in every puzzle that it makes:
- The key fits the numbers, and no other route that starts on the front does. (The front has one
  stitch more than the back, so a route has to start there.)
- Every number is needed. Without any one of them, a second route would fit.

**Checked on every run,** before anything is saved, by checks that are proved to test just this:
- The key is one unbroken thread that sews every stitch once, and changes sides after each.
- The front is the design that was read, and neither side has the same stitch twice.

**Only tested:** reading the chart, that a puzzle is found for every design and how soon, and all of
the drawing. That includes the mirrored back, that each number is plainly on the right stitch, and
that nothing else gives the order away. test/solve_sheets.py solves saved puzzles from their
pictures alone.
