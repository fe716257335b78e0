#!/usr/bin/env python3
"""Finds where threads cross in the built program's pictures, and checks that they do on cloth, and
which one is on top."""
import collections
import itertools
import random
import sys
from fractions import Fraction

sys.dont_write_bytecode = True
from helpers.charts import CROSSES, FLAG, LARGEST_GRID, LARGEST_LATTICE, TWO_ROWS, random_chart
from helpers.checks import assert_legible
from helpers.program import run_program
from helpers.reading import read_panels, with_class

# The chart, seed and options, what's printed, and every crossing as (top, under).
CASES = [
    ("o-o\n X|\no o\n", 4, [], "7 stitches, 2", "easy", 0, {(3, 1)}),
    ("o o\n|/|\no |\n| |\no-o\n", 5, [], "9 stitches, 3", "easy", 0, {(4, 2)}),
    ("o o\n|X|\no-o\n|/|\no o\n", 7, [], "15 stitches, 5", "easy", 0, {(13, 3), (8, 6)}),
    (". o .\n  |\\\no o o\n \\  |\no o o\n \\ \\|\n. o-o\n", 7, [], "15 stitches, 3", "easy", 0,
     {(4, 2), (6, 4)}),
    ("o-o o\n|\\|/\no-o o\n /|\\|\no o o\n", 6, [], "19 stitches, 5", "easy", 0,
     {(4, 2), (14, 4), (16, 12)}),
    ("o-o\n|\no-o\n X|\no o\n", 9, ["--level", "medium"], "11 stitches, 2", "medium", 1, {(7, 3)}),
    ("o-o-o\n", 1, [], "3 stitches, 1", "easy", 0, set()),
]

# Backs with a curved stitch: the chart and seed, the counts, the holes that the needle goes through,
# and the crossings that the key has to show.
CURVED_CASES = [
    ("o---o-o---o-o\n\n            o-o-o-o\n", 1, "13 stitches, 1",
     "C1 D1 J2 I2 H2 I2 F1 G1 H2 G2 F1 D1 C1 A1", {(6, 2), (8, 2), (10, 2), (8, 6)}),
    ("o-o---o-o o-o-o\n \\\no-o---o       o-----o\n", 1, "17 stitches, 2",
     "K2 H2 H1 G1 B2 A2 B1 D1 B2 A1 B1 A1 B2 D2 D1 E1 F1 G1", {(14, 4), (12, 6)}),
    ("o---o-o---o-o---o-----o\n", 1, "11 stitches, 2", "A1 C1 F1 G1 D1 C1 D1 F1 I1 G1 I1 L1", set()),
]

# Charts and seeds whose clearest curves miss a crossing, or make one that isn't on the cloth.
MISLEADING = [
    ("  o       o     o---o---o\n  |\n  o-----o-o\n", 31),
    ("o       o-----o---o---o\n|\no-----o-o\n", 1),
    ("                  o---o-o\n\no-o---o   o-o-o-o\n", 3),
    ("    o         o o-----o---o\n     \\         \\\no-----o-o-----o o\n", 2),
    ("                        o-o\n\no---o-----o   o-o-----o-o-o\n\no---o---o-o\n", 104),
]


def is_left_of(point, start, end):
    return ((point - start) / (end - start)).imag < 0


def cross(one, other):
    """Says whether the threads cross anywhere but at a hole."""
    ones, others = ([complex(*point) for point in line[:-1:10] + line[-1:]]
                    for line in [one.line, other.line])
    return any(
        not {a, b} & {c, d} & {ones[0], ones[-1]}
        and is_left_of(a, c, d) != is_left_of(b, c, d) and is_left_of(c, a, b) != is_left_of(d, a, b)
        for a, b in zip(ones, ones[1:]) for c, d in zip(others, others[1:])
    )


def crossings_on(panel):
    """Returns each pair of threads that cross, as (top, under)."""
    return [(top, under) for under, top in itertools.combinations(panel.threads, 2) if cross(top, under)]


def numbered_crossings_on(panels):
    return {(top.number, under.number) for panel in panels for top, under in crossings_on(panel)}


def on_cloth(one, other):
    """Says whether the straight stitches "cross", "touch" or are "apart", by solving for the share of
    the way along each at which their lines meet."""
    (a, b), (c, d) = ([complex(ord(hole[0]), int(hole[1:])) for hole in thread.stitch[1]]
                      for thread in [one, other])
    slant, along_one, along_other = (int((u.conjugate() * v).imag)
                                     for u, v in [(b - a, d - c), (c - a, d - c), (c - a, b - a)])
    if slant == 0:
        low, high = sorted(((end - a) * (b - a).conjugate()).real for end in [c, d])
        length = ((b - a) * (b - a).conjugate()).real
        return "touch" if along_other == 0 and low <= length and high >= 0 else "apart"
    shares = [Fraction(along_one, slant), Fraction(along_other, slant)]
    if all(0 < share < 1 for share in shares):
        return "cross"
    return "touch" if all(0 <= share <= 1 for share in shares) else "apart"


def assert_true_to_cloth(threads):
    for one, other in itertools.combinations(threads, 2):
        meeting = on_cloth(one, other)
        assert meeting != "cross" or cross(one, other), "a crossing on the cloth isn't drawn"
        assert meeting != "apart" or not cross(one, other), "a drawn crossing isn't on the cloth"


def assert_painted_in_layers(panel):
    """The threads go below the holes and numbers, each with pale edges that show what it lies over."""
    parts = list(panel.element)
    for part in parts[:parts.index(panel.threads[-1].element)]:
        assert part.get("class") != "number", "a thread covers a number or its arrow"
        assert not part.findall("*[@r='6.5']"), "a thread covers a dark hole"
    for edge, color, _ in (thread.element for thread in panel.threads):
        assert edge.get("d") == color.get("d") and edge.get("stroke") == "#fffdf7"
        assert float(edge.get("stroke-width")) > float(color.get("stroke-width")), "no pale edges"


def checked_panels(page):
    """Returns both sides, once they've been found legible, painted in layers and true to the cloth."""
    panels = read_panels(page)
    assert_legible(page, panels)
    for panel in panels:
        assert_painted_in_layers(panel)
        assert_true_to_cloth(panel.threads)
    return panels


def check_case(chart, seed, options, counts, level, nudges, expected):
    printed, pages = run_program(chart, seed, *options)
    assert printed == [f"Saved puzzle.svg, key.svg and nudges.txt: {counts} numbered.",
                       "Print both on A4 paper.", f"Level: {level}. Seed: {seed}. Nudges: {nudges}."]
    for page in pages:
        assert numbered_crossings_on(checked_panels(page)) == expected


def check_curved_case(chart, seed, counts, holes, expected):
    printed, (_, key) = run_program(chart, seed)
    assert printed == [f"Saved puzzle.svg, key.svg and nudges.txt: {counts} numbered.",
                       "Print both on A4 paper.", f"Level: easy. Seed: {seed}. Nudges: 0."]
    listed = [step[-1].text for step in with_class(key, "step")]
    assert listed == [" → ".join(ends) for ends in itertools.pairwise(holes.split())], "another back"
    missing = expected - numbered_crossings_on(checked_panels(key))
    assert not missing, f"the key leaves out {sorted(missing)}"


def check_puzzle_side(panel):
    """Predicts each crossing from the printed numbers alone, and so shows that it gives nothing more
    away. Yields whether they tell which thread is later, and how many of the two are numbered."""
    first = 1 if panel.side == "front" else 2
    printed = {thread.number for thread in panel.threads}
    unprinted = set(range(first, 2 * len(panel.threads) + 1, 2)) - printed

    def possible(thread):
        return {thread.number} if thread.number else unprinted

    def height(thread):
        return min(possible(thread)), sorted((int(hole[1:]), hole[0]) for hole in thread.stitch[1])

    for top, under in crossings_on(panel):
        assert max(possible(top)) > min(possible(under)), "the numbers rule a crossing out"
        assert height(top) > height(under), "a crossing tells more than the numbers do"
        is_told = min(possible(top)) > max(possible(under))
        yield f"{'told' if is_told else 'untold'} by {bool(top.number) + bool(under.number)}"


def check_key_side(panel):
    """Yields a name for the kind of each crossing, which has to have the later thread on top."""
    for top, under in crossings_on(panel):
        assert top.number > under.number, "the key can't be sewn as it's drawn"
        yield "curved" if max(len(top.line), len(under.line)) > 2 else panel.side


def check_chart(chart, seed):
    """Returns a name for each kind of crossing that was checked."""
    _, pages = run_program(chart, seed)
    puzzle, key = map(checked_panels, pages)
    return [kind for checked in [*map(check_puzzle_side, puzzle), *map(check_key_side, key)]
            for kind in checked]


def main():
    for case in CASES:
        check_case(*case)
    for case in CURVED_CASES:
        check_curved_case(*case)

    cases = [(random_chart(random.Random(seed))[0], seed) for seed in range(60)]
    cases += [(chart, seed) for chart in [FLAG, CROSSES, TWO_ROWS] for seed in range(10)]
    cases += MISLEADING + [case[:2] for case in CURVED_CASES]
    cases += [(LARGEST_LATTICE, 1), (LARGEST_GRID, 1)]
    kinds = collections.Counter(kind for case in cases for kind in check_chart(*case))
    print(kinds)
    assert kinds.keys() == {"front", "back", "curved", "told by 2", "told by 1", "untold by 1",
                            "untold by 0"}, "a kind wasn't tried"


if __name__ == "__main__":
    main()
