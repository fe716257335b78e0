"""Charts for the scripts to try."""
import itertools

FLAG = r"""
o-----o .
|\   /
| o-o . .
|    \
o-----o .
|
o . . o-o
"""[1:]
SPLIT_LINE = "o-o-o o-o-o o-o-o"  # This can't be sewn without passing over a hole.
# A long back stitch has to pass a hole that's right beside its end.
LONG_DASH = "o-o-------------------------------------o o---o-o-o"
# This has a bowed thread whose number isn't at its middle.
TWO_ROWS = """
o o-----------------------------o o-------o-o o-o-o
| |                                             |
o-o-o-------------------------------------------o-o
"""[1:]
FAR_DASHES = "    o-o         o-----o-----o"
CROSSES = "o o o\n X X\no o o\n X X\no o o"
LARGEST_LATTICE = "\n| | | | | |\n".join(["o-o-o-o-o-o"] * 6)
LARGEST_GRID = ("\n" * 10).join(["o-o-o-o-o-o " + ". " * 14 + "o-o-o-o-o-o"] * 6)


def random_chart(rng):
    """Returns a chart, and the stitches that were drawn on it. Narrow grids force bowed threads."""
    rows, columns = rng.choice([(1, 26), (26, 1), (2, 26), (2, 6), (3, 3), (5, 5), (26, 26)])
    wanted, longest = rng.randint(3, 20), rng.choice([1, 3, 25])
    marks, stitches = {}, set()
    for _ in range(2000):
        row, column, length = rng.randrange(rows), rng.randrange(columns), rng.randint(1, longest)
        mark, down, right = rng.choice([("-", 0, 1), ("|", 1, 0), ("/", -1, 1), ("\\", 1, 1)])
        ends = [(row, column), (row + length * down, column + length * right)]
        if len(stitches) == wanted or not (0 <= ends[1][0] < rows and ends[1][1] < columns):
            continue
        run = "o" + mark * (2 * length - 1) + "o"
        places = [(2 * row + step * down, 2 * column + step * right) for step in range(len(run))]
        both = [marks.get(place, "") + new for place, new in zip(places, run)]
        merged = [{"oo": "o", "/\\": "X", "\\/": "X"}.get(pair, pair) for pair in both]
        if all(len(cell) == 1 for cell in merged):
            marks.update(zip(places, merged))
            stitches.add(frozenset(f"{chr(ord('A') + x)}{y + 1}" for y, x in ends))

    lines = ["".join(marks.get((y, x), " ") for x in range(2 * columns)) for y in range(2 * rows)]
    return ("\n".join(lines), stitches) if len(stitches) >= 2 else random_chart(rng)


def bare_grid(rows, columns):
    """Returns a chart with two stitches at its top left."""
    start = ["o-o-o"] if rows == 1 else list("o|o|o") if columns == 1 else ["o-o", "|"]
    lines = "\n\n".join([". " * columns] * rows).split("\n")
    pairs = itertools.zip_longest(start, lines, fillvalue="")
    return "\n".join(marks + line[len(marks):] for marks, line in pairs)
