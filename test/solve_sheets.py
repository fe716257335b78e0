#!/usr/bin/env python3
"""Runs the built program, and checks its sheets as a stitcher would, from what's drawn on them."""
import itertools
import random
import sys
from fractions import Fraction

sys.dont_write_bytecode = True
from helpers.charts import (CROSSES, FAR_DASHES, FLAG, LARGEST_GRID, LARGEST_LATTICE, LONG_DASH,
                            SPLIT_LINE, TWO_ROWS, bare_grid, random_chart)
from helpers.checks import assert_legible, assert_level_is_clear
from helpers.program import run_program
from helpers.reading import (arguments_of, arrows_on, drawing_on, level_on, numbers_on, read_panels,
                             steps_on, with_class)

WARNING = "Crossings are no clue: the thread on top may have been sewn first."

# In millimetres, from the smallest up.
PAPERS = {"A4": (210, 297), "A3": (297, 420), "A2": (420, 594), "A1": (594, 841), "A0": (841, 1189)}
SIX_POINTS = 6 * Fraction("25.4") / 72


def scale_on(drawing, width, height):
    """Returns the millimetres to a pixel when the drawing fills such a page inside its margins."""
    _, _, across, down = map(Fraction, drawing.get("viewBox").split())
    return min((width - 20) / across, (height - 20) / down)


def best_way_up(drawing, paper):
    return max([PAPERS[paper], PAPERS[paper][::-1]], key=lambda size: scale_on(drawing, *size))


def can_be_read_on(drawing, paper):
    scale = scale_on(drawing, *best_way_up(drawing, paper))
    sizes = [Fraction(badge[-1].get("font-size")) for badge in with_class(drawing, "number")]
    sizes.append(Fraction(drawing.get("font-size")))  # The key's list is set in this.
    return min(sizes) * scale >= SIX_POINTS


def assert_fills_page(page, paper):
    drawing = drawing_on(page)
    width, height = best_way_up(drawing, paper)
    assert (page.get("width"), page.get("height")) == (f"{width}mm", f"{height}mm"), "wrong page"
    assert page.get("viewBox") == f"0 0 {width} {height}", "a page's unit isn't the millimetre"
    assert page.find("{*}style").text == f"@page {{ size: {width}mm {height}mm; margin: 0 }}"

    # A viewer scales an inner <svg> to fill its box, and shows nothing outside it.
    box = [float(drawing.get(name)) for name in ["x", "y", "width", "height"]]
    assert drawing.tag.endswith("}svg") and box == [10, 10, width - 20, height - 20], "wrong margins"
    assert drawing.get("preserveAspectRatio") == "xMidYMin meet", "stretched, cut or off center"


def assert_right_paper(pages, advice):
    assert all(page.get("width", "").endswith("mm") for page in pages), "a sheet has no true size"
    drawings = [drawing_on(page) for page in pages]
    enough = [paper for paper in PAPERS if all(can_be_read_on(each, paper) for each in drawings)]
    too_large = "Too large to read even on A0 paper: try a smaller grid."
    assert advice == [f"Print both on {enough[0]} paper." if enough else too_large]
    for page in pages:
        assert_fills_page(page, enough[0] if enough else "A0")


def assert_warns_of_crossings(puzzle, key):
    """The warning has to be at the rules' size, and on the level's line, where it takes no paper."""
    sheet = drawing_on(puzzle)
    [footer] = with_class(sheet, "footer")
    warnings = [line for line in footer if line.text == WARNING]
    assert len(warnings) == 1, "the puzzle doesn't say that crossings are no clue"
    assert WARNING not in "".join(key.itertext()), "the key says that crossings are no clue"

    [warning], [level] = warnings, with_class(footer, "level")
    assert set(warning.keys()) == {"class", "x", "y"} and warning.get("y") == level.get("y")
    letter = 0.6 * float(sheet.get("font-size"))  # Wider than the average in Georgia or a fallback.
    (left, _), start = arguments_of(footer, "translate"), float(warning.get("x"))
    assert start > letter * (len(level.text) + 2), "the warning touches the level"
    assert left + start + letter * len(WARNING) < float(sheet.get("viewBox").split()[2]), "cut off"


def count_routes(numbers):
    given = set(numbers.values())

    def go_on(hole, last_side, left):
        if not left:
            return 1
        number = len(numbers) - len(left) + 1
        return sum(
            go_on(min(ends - {hole}), side, left - {(side, ends)})
            for side, ends in left
            if side != last_side and hole in ends
            and numbers[side, ends] == (number if number in given else None)
        )

    holes = {hole for _, ends in numbers for hole in ends}
    return sum(go_on(hole, None, set(numbers)) for hole in holes)


def checked_puzzle(chart, seed):
    """Returns the puzzle's stitches and numbers, once its key and paper have been checked."""
    printed, pages = run_program(chart, seed)
    assert_right_paper(pages, printed[1:-1])
    assert printed[-1].startswith(f"Level: {level_on(pages[0])}. Seed: {seed}. ")
    assert_level_is_clear(pages[0])
    assert_warns_of_crossings(*pages)
    puzzle_panels, key_panels = map(read_panels, pages)
    assert_legible(pages[0], puzzle_panels)
    assert_legible(pages[1], key_panels)
    assert not arrows_on(puzzle_panels) and not steps_on(pages[0]), "the puzzle has spoilers"

    puzzle, key = numbers_on(puzzle_panels), numbers_on(key_panels)
    arrows, listed = arrows_on(key_panels), steps_on(pages[1])
    assert puzzle.keys() == key.keys()
    assert all(number in [None, key[stitch]] for stitch, number in puzzle.items())
    assert sorted(key.values()) == list(range(1, len(listed) + 1))

    hole = listed[0].split()[2]
    for number, (side, ends) in enumerate(sorted(key, key=key.get), 1):
        [next_hole] = ends - {hole}
        assert side == ("front" if number % 2 else "back")
        assert listed[number - 1] == f"{number} {side} {hole} → {next_hole}"
        assert arrows[number] == next_hole, "an arrow points backward"
        hole = next_hole
    return puzzle


def front_of(puzzle):
    return {ends for side, ends in puzzle if side == "front"}


def assert_fair(puzzle):
    assert count_routes(puzzle) == 1
    for stitch, number in puzzle.items():
        assert number is None or count_routes(puzzle | {stitch: None}) > 1


def main():
    front = {"-".join(sorted(ends)) for ends in front_of(checked_puzzle(FLAG, 1))}
    assert front == set("A1-D1 A1-A3 A1-B2 C2-D1 B2-C2 C2-D3 A3-D3 A3-A4 D4-E4".split())

    for chart in [FLAG, SPLIT_LINE, LONG_DASH, TWO_ROWS, CROSSES]:
        for seed in [1, 2, 3]:
            assert_fair(checked_puzzle(chart, seed))

    assert_fair(checked_puzzle(TWO_ROWS, 902))  # A thread could be bowed along another here.
    assert_fair(checked_puzzle(FAR_DASHES, 397))  # And two bowed threads could merge here.

    for seed in range(100):
        chart, stitches = random_chart(random.Random(seed))
        print(f"Random chart {seed}:", end=" ", flush=True)
        puzzle = checked_puzzle(chart, seed)
        assert front_of(puzzle) == stitches
        if len(stitches) <= 10:  # Counting routes takes too long on more.
            assert_fair(puzzle)

    for rows, columns in itertools.product(range(1, 27), repeat=2):
        if rows * columns > 2:
            print(f"{rows} by {columns} holes:", end=" ", flush=True)
            checked_puzzle(bare_grid(rows, columns), 1)

    for chart in [LARGEST_LATTICE, LARGEST_GRID]:
        assert len(checked_puzzle(chart, 1)) == 119


if __name__ == "__main__":
    main()
