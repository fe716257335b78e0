#!/usr/bin/env python3
"""Finds where threads cross in the built program's pictures, and checks that they do on cloth, and
which one is on top."""
import collections
import dataclasses
import itertools
import random
import sys
from fractions import Fraction

sys.dont_write_bytecode = True
from helpers.charts import CROSSES, FLAG, LARGEST_GRID, LARGEST_LATTICE, TWO_ROWS, random_chart
from helpers.checks import assert_legible
from helpers.program import run_program
from helpers.reading import read_panels, with_class


@dataclasses.dataclass
class Case:
    """A run whose crossings are checked. Any field after the options that's given is checked too.
    A crossing is two numbers, as (top, under)."""
    chart: str
    seed: int
    options: tuple = ()
    printed: list = None
    route: str = None  # The holes that the needle goes through.
    both_show_just: set = None
    key_shows: set = frozenset()  # It may show more, where stitches only touch on cloth.


def summary(stitches, numbered, seed, level="easy", nudges=0, paper="A4"):
    return [f"Saved puzzle.svg, key.svg and nudges.txt: {stitches} stitches, {numbered} numbered.",
            f"Print both on {paper} paper.", f"Level: {level}. Seed: {seed}. Nudges: {nudges}."]


CASES = [
    Case("o-o\n X|\no o\n", 4, printed=summary(7, 2, seed=4), both_show_just={(3, 1)}),
    Case("o o\n|/|\no |\n| |\no-o\n", 5, printed=summary(9, 3, seed=5), both_show_just={(4, 2)}),
    Case("o o\n|X|\no-o\n|/|\no o\n", 7, printed=summary(15, 5, seed=7),
         both_show_just={(13, 3), (8, 6)}),
    Case(". o .\n  |\\\no o o\n \\  |\no o o\n \\ \\|\n. o-o\n", 7, printed=summary(15, 3, seed=7),
         both_show_just={(4, 2), (6, 4)}),
    Case("o-o o\n|\\|/\no-o o\n /|\\|\no o o\n", 6, printed=summary(19, 5, seed=6),
         both_show_just={(4, 2), (14, 4), (16, 12)}),
    Case("o-o\n|\no-o\n X|\no o\n", 9, options=("--level", "medium"),
         printed=summary(11, 2, seed=9, level="medium", nudges=1), both_show_just={(7, 3)}),
    Case("o-o-o\n", 1, printed=summary(3, 1, seed=1), both_show_just=set()),

    # These backs have a curved stitch.
    Case("o---o-o---o-o\n\n            o-o-o-o\n", 1, printed=summary(13, 1, seed=1),
         route="C1 D1 J2 I2 H2 I2 F1 G1 H2 G2 F1 D1 C1 A1",
         key_shows={(6, 2), (8, 2), (10, 2), (8, 6)}),
    Case("o-o---o-o o-o-o\n \\\no-o---o       o-----o\n", 1, printed=summary(17, 2, seed=1),
         route="K2 H2 H1 G1 B2 A2 B1 D1 B2 A1 B1 A1 B2 D2 D1 E1 F1 G1", key_shows={(14, 4), (12, 6)}),
    Case("o---o-o---o-o---o-----o\n", 1, printed=summary(11, 2, seed=1),
         route="A1 C1 F1 G1 D1 C1 D1 F1 I1 G1 I1 L1"),
    Case("o-o-o o-o-o\n\n              o-o---o   o-o-o\n", 30,
         printed=summary(15, 1, seed=30, paper="A3"), key_shows={(10, 2)}),

    # The clearest curves for these miss a crossing, or make one that isn't on the cloth.
    Case("  o       o     o---o---o\n  |\n  o-----o-o\n", 31),
    Case("o       o-----o---o---o\n|\no-----o-o\n", 1),
    Case("                  o---o-o\n\no-o---o   o-o-o-o\n", 3),
    Case("    o         o o-----o---o\n     \\         \\\no-----o-o-----o o\n", 2),
    Case("                        o-o\n\no---o-----o   o-o-----o-o-o\n\no---o---o-o\n", 104),
]


def is_left_of(point, start, end):
    return ((point - start) / (end - start)).imag < 0


def cross(one, other):
    """Says whether the threads cross anywhere but at a hole."""
    ones, others = ([complex(*point) for point in line[:-1:10] + line[-1:]]
                    for line in [one.line, other.line])
    return any(
        not {a, b} & {c, d} & {ones[0], ones[-1]}
        and is_left_of(a, c, d) != is_left_of(b, c, d) and is_left_of(c, a, b) != is_left_of(d, a, b)
        for a, b in zip(ones, ones[1:]) for c, d in zip(others, others[1:])
    )


def crossings_on(panel):
    """Returns each pair of threads that cross, as (top, under)."""
    pairs = itertools.combinations(panel.threads, 2)
    return [(top, under) for under, top in pairs if cross(top, under)]


def numbered_crossings_on(panels):
    return {(top.number, under.number) for panel in panels for top, under in crossings_on(panel)}


def on_cloth(one, other):
    """Says whether the straight stitches "cross", "touch" or are "apart", by solving for the share of
    the way along each at which their lines meet."""
    (a, b), (c, d) = ([complex(ord(hole[0]), int(hole[1:])) for hole in thread.stitch[1]]
                      for thread in [one, other])
    slant, along_one, along_other = (int((u.conjugate() * v).imag)
                                     for u, v in [(b - a, d - c), (c - a, d - c), (c - a, b - a)])
    if slant == 0:
        low, high = sorted(((end - a) * (b - a).conjugate()).real for end in [c, d])
        length = ((b - a) * (b - a).conjugate()).real
        return "touch" if along_other == 0 and low <= length and high >= 0 else "apart"
    shares = [Fraction(along_one, slant), Fraction(along_other, slant)]
    if all(0 < share < 1 for share in shares):
        return "cross"
    return "touch" if all(0 <= share <= 1 for share in shares) else "apart"


def assert_true_to_cloth(threads):
    for one, other in itertools.combinations(threads, 2):
        meeting = on_cloth(one, other)
        assert meeting != "cross" or cross(one, other), "a crossing on the cloth isn't drawn"
        assert meeting != "apart" or not cross(one, other), "a drawn crossing isn't on the cloth"


def assert_painted_in_layers(panel):
    """The threads go below the holes and numbers, each with pale edges that show what it lies over."""
    parts = list(panel.element)
    for part in parts[:parts.index(panel.threads[-1].element)]:
        assert part.get("class") != "number", "a thread covers a number or its arrow"
        assert not part.findall("*[@r='6.5']"), "a thread covers a dark hole"
    for edge, color, _ in (thread.element for thread in panel.threads):
        assert edge.get("d") == color.get("d") and edge.get("stroke") == "#fffdf7"
        assert float(edge.get("stroke-width")) > float(color.get("stroke-width")), "no pale edges"


def checked_panels(page):
    """Returns both sides, once they've been found legible, painted in layers and true to the cloth."""
    panels = read_panels(page)
    assert_legible(page, panels)
    for panel in panels:
        assert_painted_in_layers(panel)
        assert_true_to_cloth(panel.threads)
    return panels


def check_puzzle_side(panel):
    """Predicts each crossing from the printed numbers alone, and so shows that it gives nothing more
    away. Yields whether they tell which thread is later, and how many of the two are numbered."""
    first = 1 if panel.side == "front" else 2
    printed = {thread.number for thread in panel.threads}
    unprinted = set(range(first, 2 * len(panel.threads) + 1, 2)) - printed

    def possible(thread):
        return {thread.number} if thread.number else unprinted

    def height(thread):
        return min(possible(thread)), sorted((int(hole[1:]), hole[0]) for hole in thread.stitch[1])

    for top, under in crossings_on(panel):
        assert max(possible(top)) > min(possible(under)), "the numbers rule a crossing out"
        assert height(top) > height(under), "a crossing tells more than the numbers do"
        is_told = min(possible(top)) > max(possible(under))
        yield f"{'told' if is_told else 'untold'} by {bool(top.number) + bool(under.number)}"


def check_key_side(panel):
    """Yields a name for the kind of each crossing, which has to have the later thread on top."""
    for top, under in crossings_on(panel):
        assert top.number > under.number, "the key can't be sewn as it's drawn"
        yield "curved" if max(len(top.line), len(under.line)) > 2 else panel.side


def check_case(case):
    """Returns a name for each kind of crossing that was checked."""
    printed, pages = run_program(case.chart, case.seed, *case.options)
    puzzle, key = map(checked_panels, pages)
    if case.printed is not None:
        assert printed == case.printed
    if case.route is not None:
        listed = [step[-1].text for step in with_class(pages[1], "step")]
        passes = itertools.pairwise(case.route.split())
        assert listed == [" → ".join(ends) for ends in passes], "another back"
    if case.both_show_just is not None:
        assert numbered_crossings_on(puzzle) == numbered_crossings_on(key) == case.both_show_just
    if case.key_shows:
        missing = case.key_shows - numbered_crossings_on(key)
        assert not missing, f"the key leaves out {sorted(missing)}"

    return ([kind for panel in puzzle for kind in check_puzzle_side(panel)]
            + [kind for panel in key for kind in check_key_side(panel)])


def main():
    cases = CASES + [Case(random_chart(random.Random(seed))[0], seed) for seed in range(60)]
    cases += [Case(chart, seed) for chart in [FLAG, CROSSES, TWO_ROWS] for seed in range(10)]
    cases += [Case(LARGEST_LATTICE, 1), Case(LARGEST_GRID, 1)]
    kinds = collections.Counter(kind for case in cases for kind in check_case(case))
    print(kinds)
    assert kinds.keys() == {"front", "back", "curved", "told by 2", "told by 1", "untold by 1",
                            "untold by 0"}, "a kind wasn't tried"


if __name__ == "__main__":
    main()
