# Reviews

## 2027-01-08, at 317e75e

### What was tried
- About 16,000 runs on random charts and the samples, read back from their pictures with the checks in
  test/. Each key's crossings were also compared with those of straight threads, as on cloth.
- 20 large stitchers' patterns (blocks of crosses, boxes, eyelets, ladders) with 8 seeds each. The
  slowest took under 5 seconds, and every nudge agreed with its key.
- Sheets viewed in Chromium, and printed to PDF. Each was one page of the right size.
- Odd titles, line ends and encodings, the lowest and highest seeds, 20000 and 20001 bytes, endless
  input, links, pipes and folders in place of the files, eight runs at once in one folder, and the
  program piped into itself.

### Bugs
**1. The key can leave out crossings that are on the cloth.** Run this chart with no options:

    o---o-o---o-o

                o-o-o-o

The key lists the back stitches 2 (D1 to J2), 6 (I2 to F1), 8 (G1 to H2) and 10 (G2 to F1).

- Right answer: 6, 8 and 10 each cross over 2. They do on cloth, where 2 runs straight between the
  two rows. Rule 14 in NOTES.md says that "every crossing on my cloth looks as the key shows it", and
  SPEC.md that the back is drawn as it would look.
- What it did: 2 swings below row 2, on the wrong side of G2, H2 and I2, and crosses nothing. The
  cloth has four crossings and the key shows one. It exits with 0, and gives no warning.

NOTES.md lets a stitch curve around a hole, but makes no exception to rule 14 for that. The ticket on
crossings also says that no thread moves, and on this chart its two demands can't both hold. It's
rare: none of 5,900 mixed runs showed it, and 11 of 10,758 that were aimed at it did, all on rows of
dashes.

### For the owner to decide
1. **The puzzle shows false crossings, and the sheet doesn't say so** (the open question in NOTES.md).
   With seed 1, five of the six samples have some. In designs/crosses.txt, 7 of the 10 are the other
   way up from the key, such as 3 over 13. A member who reasons that the top thread came later will
   rule out the only route. Should the sheet say that crossings are no clue?
2. **The key can show a crossing where the cloth has threads lying along each other.** For the chart
   `o---o-o---o-o---o-----o`, it curves 4 (D1 to G1) across 2 (C1 to F1). Is that acceptable?
3. **A chart on standard input can be lost.** With a chart kept as out/nudges.txt,
   `tmp/main - out < out/nudges.txt` replaces it and exits with 0. NOTES.md names this gap, and an
   earlier ticket accepted it for the two sheets, before there was a .txt file among them.
4. **A good chart is refused if a link in the output folder leads out to it.** If june/chart.txt is a
   link to ../designs/heart.txt, `tmp/main june/chart.txt june` says "access is denied", tells the
   user to edit package.stet, and exits with 2. Saving to july works. That's Stet's guard against
   planted links, and nothing is lost, but neither README.md nor NOTES.md mentions it.
5. **An arrow can blur a crossing on the key,** as README.md allows. On the back of designs/tulip.txt
   with `--seed 6`, the arrow of 22 covers one pale edge of 24, which lies over it. The other edge
   still shows. In a very dense design, the tip reached both.

## 2027-01-08, a second review, at 5767381

### What was tried
- Saving over private, write-protected and hard-linked files, and with a full disk or a kill injected
  at each write, sync, rename and removal. No key or nudges were ever left beside another puzzle.
- `--level`, with every level on every sample from four starting seeds, two of them negative. Each
  puzzle and each "nearest" agreed with running the seeds one by one. All 3,000 of those went on A4.
- 2,000 runs on borders, satin stitch, trellises, darning and symmetric motifs, compared with the
  program from before the ticket on crossings. Nothing changed but the order of the files' lines.
- 400 dense or tangled designs, of which the slowest took 16 seconds, and all 5,435 designs on 2 by 3
  or 1 by 8 holes, either way up. None was refused, and their pictures passed the checks in test/.
- The crossings of 23,933 different charts against straight threads, the 23 given cases, odd paths
  and options, and sheets in a wider font.

### Bugs
**1. Running again makes a private key readable by everyone.** With the usual umask of 022:

    tmp/main designs/house.txt out
    chmod 600 out/*
    tmp/main designs/house.txt out --title House

- Right answer: all three files stay private. The key and the nudges give the solution away, so they're
  what an editor would hide in a shared folder, and she has only changed the title.
- What it did: puzzle.svg kept mode 600, but key.svg and nudges.txt became 644. It exits with 0, and
  gives no warning.

**The first review's bug is still there,** and isn't confined to rows of dashes. It showed on 2 of the
23,933 charts. With this one and no options, 14 (D2 to D1) crosses over 4 (G1 to B2) on cloth, but the
key swings 4 above row 1, where it crosses nothing:

    o-o---o-o o-o-o
     \
    o-o---o       o-----o

### For the owner to decide
1. **A run that saves nothing can still delete the last key and nudges,** as NOTES.md allows. After
   the first command above, `(ulimit -f 8; tmp/main designs/house.txt out --seed 2)` stands in for a
   full disk. It exits with 3, complains only of puzzle.svg, and leaves just the old puzzle. No file
   gives the seed, so getting that key back means remembering it or searching. Write-protecting the
   three files doesn't help: the run is refused for puzzle.svg, and the other two are gone. (This
   review ran as root, so that refusal was injected with strace.) Should the old set be kept?
2. **Asking for a level can take minutes with nothing to show,** as README.md warns. On a full lattice
   of 6 by 6 holes, `--level easy` was silent for four and a half minutes, and every seed was fiendish.
3. **The key can show a crossing where the cloth has one thread ending at a hole under another.** This
   is like the first review's second question, and 16 of the 23,933 charts had it. Here the key draws
   38 (A3 to C4) across 14 (C3 to C5), which curves around C4:

       o o-o-o o
        \ /|\ /
       o X o X o
       |/ \|/ \|
       o-o-o-o-o
       |\ /|\ /|
       o X o X o
        / \|/ \
       o o-o-o o
