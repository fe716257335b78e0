# One Thread, Front and Back

This program makes one-stroke puzzles for stitchers. You give it a small front design, and it adds
back stitches so that one thread can sew it all, changing sides at every hole. The puzzle shows the
front and the mirrored back, with just enough stitches numbered to leave one route. The solver has to
find that route, and the key numbers all of it.

## Making a puzzle

Draw your design as a *chart*, in a text file. This one is designs/house.txt:

    . . o . .
       / \
    . / . \ .
     /     \
    o-------o
    |       |
    | o-o . |
    | | |   |
    | | | . |
    | | |   |
    o-o-o---o

Build the program, and give it the chart and a folder:

    stet build
    tmp/main designs/house.txt tmp/house --title "House"

It prints this:

    Saved puzzle.svg, key.svg and nudges.txt: 21 stitches, 3 numbered.
    Print both on A4 paper.
    Level: medium. Seed: 1. Nudges: 2.

Open the puzzle and the key in a browser, and print them at 100%, not "fit to page". When a member is
stuck, read out the next line of nudges.txt, such as `1 front C1 to A3`. Add `--seed 2`, or any other
number, to try another back. The same chart and seed always give the same puzzle.

## Drawing a chart

- A hole is `o` or `.`, as you like. Holes go at every other character of every other line, starting
  with the first of each.
- A stitch is a straight run of `-`, `|`, `/` or `\` from one hole to another. `X` is two diagonals
  that cross. So `o-o-o` is two stitches, and `o---o` is one long one.
- A design has 2 to 60 stitches, on up to 26 by 26 holes. Its parts needn't touch.
- A chart has at most 20000 bytes. Give `-` as its name to read it from standard input.

Outlines make the best puzzles, and designs/ has six to try. A solid block of stitches may need more
than a quarter of them numbered.

## Printing and saving

The program names the smallest paper, from A4 to A0, on which every stitch's number is 6 points or
more. A4 takes about 9 by 9 holes, and A3 about 13 by 13. A design that's crowded, has curved back
stitches or has more than 50 stitches may need larger paper.

A run makes its folder if need be, and replaces the three files there, keeping their permissions. If
one of them can't be written, or is the chart itself, the run says so and changes no file.

## Crossings

A back stitch may be drawn curved, to keep it off a hole. Even so, stitches that cross on cloth cross
on both sheets, and those that don't touch there don't. On the key, the later thread is on top. On the
puzzle that would give the order away, so the sheet warns that its crossings are no clue.

## Levels

A puzzle is `easy`, `medium`, `hard` or `fiendish`, and you can ask for one of those:

    tmp/main designs/house.txt tmp/house --level easy --seed 18

That tries 100 seeds in order, from `--seed` upward, and saves the first puzzle of that level. If there
is none, it saves nothing and names the nearest. Some designs never reach some levels.

The level says how many possibilities a member has to keep in mind at once, by this method. A *trail*
is an unbroken stretch of thread with consecutive numbers, odd on the front and even on the back, that
repeats no stitch. A stitch sewn each way is two trails. A trail has to agree with the printed numbers,
and with the numbers and directions that are *settled*. Stitch 1 has to start, and the last to finish,
at a hole with more stitches on the front than the back.

1. Start from number 1, the last, or any that's printed or settled. List every trail of just that
   number.
2. If the list has more trails than the *limit*, abandon it. Otherwise, wherever all its trails give
   a number the same stitch and direction, that's settled.
3. Lengthen every trail by one number, in every possible way, and return to step 2. Keep going
   upward, or keep going downward, until the numbers run out.

Repeat from every start, both ways, until nothing more settles. Nothing begins settled, since a
printed number has no direction. A puzzle is `easy` if a limit of 5 settles every stitch, else
`medium` if 20 does, else `hard` if 80 does, else `fiendish`. Each nudge gives the lowest number that
a limit of 5 leaves unsettled after the nudges above it, so an easy puzzle has none.

## Limits

- The samples take under a second, but a tangled design of 60 stitches can take 40 seconds or more.
  `--level` can take 100 times as long, and prints nothing until it's done. There's no time limit.
- A chart reached by a link that is in the output folder, and leads out of it, is refused with
  "access is denied". Nothing is lost, and another folder works.
- A pipe can't be traced to its file, so `cat out/nudges.txt | tmp/main - out` replaces the chart.
- If a back's curves don't cross as they would on cloth, it's redrawn. That is a bounded search, so it
  might drop a back that some other drawing would save.

NOTES.md has the finer rules, and the exit codes.

## What is proved, and what is only tested

These are **proved** of what the program decides to show, whenever it makes a puzzle:
- The design has just the stitches that the chart shows.
- The key fits the puzzle's numbers, no other route does, and every one of those numbers is needed.
- Each stitch has one thread, between its two holes, and the back is mirrored from left to right.
  Where a thread or its number goes doesn't depend on the order of sewing.
- The puzzle has just the needed numbers. The key numbers every stitch in order, and puts a later
  thread above an earlier one.
- The paper is the smallest that will do, and the level and the nudges follow the method above.
- `--level` finds the first of its seeds that has the level, and that seed alone gives the same puzzle.

It's also proved that no run reads more than 20001 bytes, or makes a folder before it has a puzzle.

These are **checked on every run,** and it's proved that no sheet is made unless they pass:
- The front is the design, and the key is one unbroken thread that sews every stitch once, changing
  sides after each.
- Both sides can be read, and have the cloth's crossings. The measuring of that is only tested.

The rest is **only tested.** That includes:
- Every good chart is accepted, a mistake is reported in the right place, and a puzzle is found.
- The saved pictures and text show what was decided, at the right size, and nothing else on the puzzle
  gives the order away. The scripts in test/ measure, solve and grade sheets from their pictures alone.
- Saving keeps permissions, spares the chart, and never leaves a puzzle with another's key or nudges.

`stet prove --thorough` runs the proofs, and `stet test --thorough --scripts` runs the tests.
