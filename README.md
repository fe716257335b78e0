# One Thread, Front and Back

Makes one-stroke puzzles for stitchers. Give it a small front design, and it adds back stitches so
that one thread can sew it all, changing sides at every hole. The puzzle shows the front and the
mirrored back, with just enough stitches numbered to leave one route. The key numbers them all.

## Running it

    stet build
    tmp/main designs/heart.txt tmp/heart --title "Heart"

That saves puzzle.svg, key.svg and nudges.txt in tmp/heart, and prints:

    Saved puzzle.svg, key.svg and nudges.txt: 27 stitches, 2 numbered.
    Print both on A4 paper.
    Level: easy. Seed: 1. Nudges: 0.

Add `--seed 2`, or any other number, to try another back for the same front. The same chart and seed
always give the same puzzle. In designs/, the crosses, house, boat and heart make short puzzles, and
the tulip and star make long ones.

## Saving

A run that has a puzzle makes its folder if need be, and replaces any puzzle.svg, key.svg and
nudges.txt there. Each keeps its permissions, so a private key stays private. A new file gets the
usual ones. So does one that replaces a link, and what the link leads to is left alone.

All three are written before any is replaced, so there has to be room for both sets. If one can't be
written, because there's no room, it's write-protected or a folder is in its place, the run names it,
exits with 3 and leaves the folder's files as they were. A run that's killed, or a disk that fails at
the last moment, may leave a puzzle without its key or nudges, but never with another puzzle's.

If the chart is one of those three files, the run exits with 2 and changes nothing. That goes for a
chart that you name, and for one that standard input is redirected from, as in
`- out < out/nudges.txt`. A pipe can't be traced to its file, so it isn't checked:
`cat out/nudges.txt | tmp/main - out` replaces the chart.

## Crossings

On cloth, every stitch runs straight, but a back stitch may be drawn curved, to keep it off a hole.
Two stitches that cross on cloth cross on both sheets, and two that don't touch there don't. Two that
only touch may be drawn crossing or not: those that share a hole, lie along each other, or where one
runs over the other's hole. A back that can't be drawn both truly and clearly counts as too crowded.

A new stitch lies over any that it crosses. So on the key, where two threads cross, the later one is
drawn on top, with its pale edges. That goes for curved threads too, and for the back, which is seen
from its own side. Threads that only meet at a hole may lie either way. The dark holes, the numbers
and the arrows are above every thread.

The puzzle does the same wherever its printed numbers already say which thread is later: if both are
numbered, or if one's number is below or above all that the other could have. Its other crossings may
lie either way, since true ones would give the order away. So every puzzle sheet says "Crossings are
no clue: the thread on top may have been sewn first." Compare your cloth with the key.

## Levels

The puzzle sheet shows its level, which says how many possibilities a member has to keep in mind at
once.

A *trail* is an unbroken stretch of thread with consecutive numbers, odd on the front and even on the
back, that repeats no stitch. A stitch sewn each way is two trails. A trail has to agree with the
printed numbers, and with the numbers and directions that are *settled*. Stitch 1 has to start, and
the last to finish, at a hole with more stitches on the front than the back.

1. Start from number 1, the last, or any that's printed or settled. List every trail of just that
   number.
2. If the list has more trails than the *limit*, abandon it. Otherwise, wherever all its trails give
   a number the same stitch and direction, that's settled.
3. Lengthen every trail by one number, in every possible way, and return to step 2. Keep going
   upward, or keep going downward, until the numbers run out.

Repeat from every start, both ways, until nothing more settles. Nothing begins settled, since a
printed number has no direction. A puzzle is `easy` if a limit of 5 settles every stitch, else
`medium` if 20 does, else `hard` if 80 does, else `fiendish`.

### Asking for a level

    tmp/main designs/house.txt tmp/house --level easy --seed 18

That tries 100 seeds in order, from `--seed` upward, and saves the first puzzle of exactly that
level. It stops early at the largest seed, 9223372036854775807. To get the same three files again,
give the printed seed to `--seed`, with the same title. If no seed has the level, nothing is saved,
and it names the nearest. Some designs never reach some levels.

    one-thread: no hard puzzle with seeds 40 to 139: the nearest is medium, with seed 42

Asking can take 100 times as long as making one puzzle, and prints nothing until it's done. That's
up to about 10 seconds for a sample. For 60 stitches it's from half a minute to several minutes, and
a tangled design could take over an hour.

### Nudges

When a member is stuck, read out the next line of nudges.txt:

    1 front C1 to A3
    6 back C4 to E3

Each gives the lowest number that a limit of 5 leaves unsettled, after the nudges above it. With all
of them, that limit settles every stitch. An easy puzzle's file is empty.

## Printing

Each sheet is one whole page, upright or on its side, with 10 mm blank at every edge. Print it at
its true size (100%), and not "fit to page". The paper is the smallest of A4, A3, A2, A1 and A0 on
which every stitch's number, on both sheets, is 6 points or more.

| Paper | Roughly the largest grid, in holes across by holes down |
|-|-|
| A4 | 9 by 9, or 6 by 16, or a border of 19 by 4. All six samples fit. |
| A3 | 13 by 13, or 9 by 26, or a border of 26 by 7 |

A design may need larger paper if it's crowded, has curved back stitches, or has more than 50
stitches, since the numbers from 100 up are set smaller. If even A0 is too small, the sheets are
saved on A0, and the second line says to try a smaller grid.

## Drawing a design

A chart is a text file, or `-` for standard input:

    . o .
     / \
    o---o
    |   |
    o-o-o

- A hole is `o` or `.`, as you like. Holes go at every other character of every other line, starting
  with the first of each.
- A stitch is a straight run of `-`, `|`, `/` or `\` from one hole to another. `X` is two diagonals
  that cross. So `o-o-o` is two stitches, and `o---o` is one long one.
- A design has 2 to 60 stitches, on up to 26 by 26 holes. Its parts needn't touch.
- A chart has at most 20000 bytes, counting every one. A longer one is refused at once, ahead of any
  mistake in it.

The samples take well under a second. A design of 60 stitches usually takes a few seconds, but a
tangled one can take 40 or more, and there's no time limit. Outlines make the best puzzles. A solid
block of stitches may need more than a quarter of them numbered.

## Limits

- A chart reached by a link that is in the output folder, and leads out of it, is refused with
  "access is denied". Nothing is lost, and another folder works.
- Redrawing an untrue back is a bounded search, so it might drop a back that some other drawing
  would save.

## How sure it is

**Proved,** whenever it makes a puzzle:
- The design has every stitch that the chart shows and no other, and no stroke is left over. Its
  stitches are all on the front, all different, and inside its grid. src/notation.stet says what a
  chart means.
- The key fits the numbers, and no other route does. No route can start on the back.
- Every number is needed. Without any one of them, a second route would fit.
- Each side has one thread for each of its stitches, which ends at that stitch's two holes. On the
  back, left and right are swapped, and top and bottom aren't. The dark holes are just those that the
  needle goes through.
- Where a thread runs, and where its number would go, don't depend on the order of sewing.
- The puzzle has just the needed numbers, with no arrows. The key numbers every stitch in order, with
  an arrow for the hole where it ends. Neither sheet is saved under the other's name.
- On each side of the key, a later thread is above an earlier one. On the puzzle, that holds among
  the numbered threads.
- Both sheets get the same paper. It's the smallest on which, upright or on its side, both drawings
  fit inside the margins with every stitch's number at 6 points or more. They're called too large
  only if no paper will do, and then get A0.
- The level is true. The method settles every stitch as the key has it within that level's limit, if
  it has one, and within no easier level's, in whatever order you take the starts. src/method.stet
  says what the method is.
- With the nudges, a limit of 5 settles every stitch. Each is for the lowest number that it couldn't
  settle with the earlier ones. A puzzle has none just if it's easy.
- With `--level`, the puzzle has that level, and its seed is the first of the 100 that does. That
  seed makes the same sheets and nudges by itself.

It's also proved that no run reads more than 20001 bytes of its input, that `--level` doesn't give up
if one of its seeds has the level, and that the folder isn't made or opened until there's a puzzle.

The proofs cover what the program decides to show. That the SVG and the text really show it, at the
size that was worked out, is only tested.

**Checked on every run,** before anything is saved. It's proved that no sheets are made unless these
checks pass, and that the first two test just what's said here. The measuring in the others is only
tested.
- The key is one unbroken thread that sews every stitch once, and changes sides after each.
- The front is the design, and neither side has the same stitch twice.
- Both sides can be read. Threads keep off the other holes in use, and numbers keep off those holes,
  other threads and each other. An arrow keeps off the holes and other numbers, but may reach a
  thread that crosses its own. No thread touches another for more than about a third of its length,
  and a curved one that meets another soon leaves it, unless they share a hole.
- Threads that cross on cloth cross in the drawing, and those that don't touch there don't.

**Only tested:**
- That every good chart is accepted, with a grid that reaches its farthest holes, and that a mistake
  is reported in the right place. Also that one of over 20000 bytes is refused, and nothing saved.
- That a puzzle is found which can be drawn truly and clearly, and how soon. Also that a back whose
  first drawing is untrue is kept and put right.
- The SVG: that it shows those threads, holes and numbers, that the front's stitches are straight,
  which way the arrows point, the key's list, and that nothing else on the puzzle gives the order
  away. test/solve_sheets.py measures the sheets of fixed and random charts, and solves the smaller
  ones from their pictures alone.
- That the threads are painted from the lowest up, below the holes and numbers, and where the
  puzzle's unnumbered ones lie. test/cross_sheets.py finds the crossings in both pictures, compares
  them with those of straight threads, and predicts the puzzle's from its printed numbers alone.
- The page: that it has the chosen paper's size and is turned whichever way draws it larger, that
  the drawing is centred inside its margins, and that the second line names that paper. The same
  script measures this on every size of grid.
- The wording of the nudges and the third line, and that the sheet shows the level and the warning
  about crossings, clear of all else. test/grade_sheets.py works out the level and the nudges again
  from the pictures.
- Which level and seed are named as the nearest, and the message if every seed is too crowded.
- Saving, and that neither a key nor nudges are ever left beside another puzzle, even if a run is cut
  short or two run at once. Also that saving harms neither a named or redirected chart nor what a
  link in the folder leads to, that a run which can't write a file changes nothing, and that
  permissions are kept.
