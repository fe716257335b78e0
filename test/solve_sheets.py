#!/usr/bin/env python3
"""Runs the built program, and checks its sheets as a stitcher would, from what's drawn on them."""
import cmath
import itertools
import math
import os
import random
import subprocess
import xml.etree.ElementTree as ElementTree
from fractions import Fraction

FLAG = r"""
o-----o .
|\   /
| o-o . .
|    \
o-----o .
|
o . . o-o
"""[1:]
SPLIT_LINE = "o-o-o o-o-o o-o-o"  # This can't be sewn without passing over a hole.
# A long back stitch has to pass a hole that's right beside its end.
LONG_DASH = "o-o-------------------------------------o o---o-o-o"
# This has a bowed thread whose number isn't at its middle.
TWO_ROWS = """
o o-----------------------------o o-------o-o o-o-o
| |                                             |
o-o-o-------------------------------------------o-o
"""[1:]
FAR_DASHES = "    o-o         o-----o-----o"
CROSSES = "o o o\n X X\no o o\n X X\no o o"
LARGEST_LATTICE = "\n| | | | | |\n".join(["o-o-o-o-o-o"] * 6)
LARGEST_GRID = ("\n" * 10).join(["o-o-o-o-o-o " + ". " * 14 + "o-o-o-o-o-o"] * 6)

WARNING = "Crossings are no clue: the thread on top may have been sewn first."

PIECES = 400  # A curved thread is measured as this many straight ones.

# In millimetres, from the smallest up.
PAPERS = {"A4": (210, 297), "A3": (297, 420), "A2": (420, 594), "A1": (594, 841), "A0": (841, 1189)}
SIX_POINTS = 6 * Fraction("25.4") / 72


def with_class(parent, name):
    return [element for element in parent.iter() if element.get("class") == name]


def points_along(path):
    x0, y0, x1, y1, x2, y2 = (float(word) for word in path.split() if word not in "MQ")
    pieces = 1 if math.dist((x1, y1), ((x0 + x2) / 2, (y0 + y2) / 2)) < 0.1 else PIECES
    shares = [step / pieces for step in range(pieces + 1)]
    return [
        tuple((1 - t) ** 2 * a + 2 * t * (1 - t) * b + t * t * c
              for a, b, c in [(x0, x1, x2), (y0, y1, y2)])
        for t in shares
    ]


def distance_to_piece(point, start, end):
    point, start, end = complex(*point), complex(*start), complex(*end)
    share = min(max(((point - start) / (end - start)).real, 0), 1)
    return abs(start + share * (end - start) - point)


def distance(point, line):
    return min(distance_to_piece(point, *piece) for piece in zip(line, line[1:]))


def shares_touching(line, others):
    """Returns, for each other thread, the share of the line whose color it or its edge overlaps."""
    if len(line) == 2:
        line = [tuple(a + (b - a) * step / PIECES for a, b in zip(*line)) for step in range(PIECES)]
    points = line[4::8]
    coarse = [other[:-1:10] + other[-1:] for other in others]
    counts = [sum(distance(point, other) < 3 + 4.5 for point in points) for other in coarse]
    return [count / len(points) for count in counts]


def arguments_of(element, function):
    """Returns the numbers in a transform such as "translate(3 4)"."""
    name, arguments = element.get("transform").rstrip(")").split("(")
    assert name == function
    return tuple(float(word) for word in arguments.split())


def tip_of(arrow):
    """Returns where the arrow's tip is, from the center of its number."""
    outline = [float(word) for word in arrow.get("d").split() if word not in "MLZ"]
    [degrees] = arguments_of(arrow, "rotate")
    tip = max(map(complex, outline[::2], outline[1::2]), key=abs)
    return tip * cmath.rect(1, math.radians(degrees))


def assert_arrow_is_clear(arrow, center, centers, holes):
    tip = complex(*center) + tip_of(arrow)
    assert all(abs(tip - complex(*hole)) > 6.5 for hole in holes), "an arrow covers a hole"
    others = [complex(*other) for other in centers if other != center]
    assert all(abs(tip - other) > 13 for other in others), "an arrow covers a number"


def end_pointed_at(arrow, center, line):
    """Returns the end of the line that you reach by following the arrow along it."""
    tip = tip_of(arrow)
    start, end = min(zip(line, line[1:]), key=lambda piece: distance_to_piece(center, *piece))
    turn = abs(math.degrees(cmath.phase(tip / (complex(*end) - complex(*start)))))
    assert turn < 1 or turn > 179, f"an arrow points {turn:.0f} degrees off its thread"
    return line[-1] if turn < 1 else line[0]


def assert_digits_fit(badge, panel):
    ring, digits = badge[-2:]
    size = float(digits.get("font-size", panel.get("font-size")))
    width, height = 0.556 * size * len(digits.text), 0.72 * size  # In bold Helvetica and Arial.
    baseline = float(digits.get("y"))
    room = float(ring.get("r")) - float(ring.get("stroke-width")) / 2
    assert math.hypot(width / 2, max(baseline, height - baseline)) < room, "digits touch their ring"


def assert_threads_are_clear(lines, holes):
    for line in lines:
        for hole in holes - {line[0], line[-1]}:
            assert distance(hole, line) > 15, "a stitch runs over a hole"
        others = [other for other in lines if other is not line]
        for other, share in zip(others, shares_touching(line, others)):
            assert share <= 1 / 3, "a stitch lies along another"
            is_bowed = len(line) > 2 or len(other) > 2
            if is_bowed and not {line[0], line[-1]} & {other[0], other[-1]}:
                assert share * math.dist(line[0], line[-1]) < 100, "two stitches merge and part"


def place_on_page(sheet, side):
    """Returns where the side's origin and its cloth's edges are. It may only have been moved there,
    since to flip or turn it would undo the mirroring."""
    [panel] = with_class(sheet, side)
    [frame] = [group for group in sheet if panel in group]
    x, y = arguments_of(frame, "translate")
    across, down = arguments_of(panel, "translate")
    top, width, height = (float(frame.find("{*}rect").get(name)) for name in ["y", "width", "height"])
    return (x + across, y + down), (x, y + top, x + width, y + top + height)


def assert_both_sides_show(sheet):
    _, (left, top, front_right, front_bottom) = place_on_page(sheet, "front")
    _, (back_left, back_top, right, bottom) = place_on_page(sheet, "back")
    _, _, width, height = map(float, sheet.get("viewBox").split())
    assert back_left > front_right or back_top > front_bottom, "the back covers the front"
    assert 0 < left and 0 < top and right < width and bottom < height, "a side leaves the page"


def read_side(sheet, side):
    """Returns the side's stitches, each with its number or None, the holes that arrows lead to, and
    the holes that are dark."""
    [panel] = with_class(sheet, side)
    columns = {float(text.get("x")): text.text for text in with_class(panel, "column")}
    rows = {float(text.get("y")): text.text for text in with_class(panel, "row")}
    assert [columns[x] for x in sorted(columns)] == sorted(columns.values(), reverse=side == "back")
    assert [int(rows[y]) for y in sorted(rows)] == list(range(1, len(rows) + 1))

    (origin_x, origin_y), (left, top, right, bottom) = place_on_page(sheet, side)
    lines = {}
    for group in with_class(panel, "stitch"):
        line = points_along(group[0].get("d"))
        stitch = (side, frozenset(columns[x] + rows[y] for x, y in [line[0], line[-1]]))
        assert side == "back" or len(line) == 2, "a stitch of the design is bent"
        assert stitch not in lines, "a stitch hides another"
        assert all(
            left + 13 < origin_x + x < right - 13 and top + 13 < origin_y + y < bottom - 13
            for x, y in line
        ), "a stitch leaves the cloth"
        lines[stitch] = line

    holes = {(float(dot.get("cx")), float(dot.get("cy"))) for dot in panel.findall(".//*[@r='6.5']")}
    assert holes >= {line[end] for line in lines.values() for end in [0, -1]}
    assert_threads_are_clear(list(lines.values()), holes)

    numbers, arrows = dict.fromkeys(lines), {}
    badges = with_class(panel, "number")
    centers = [arguments_of(badge, "translate") for badge in badges]
    assert all(math.dist(*pair) > 26 for pair in itertools.combinations(centers, 2)), "numbers touch"
    for badge, center in zip(badges, centers):
        assert all(math.dist(center, hole) > 19.5 for hole in holes), "a number covers a hole"
        assert_digits_fit(badge, panel)
        touched = [stitch for stitch, line in lines.items() if distance(center, line) < 15]
        assert len(touched) == 1 and numbers[touched[0]] is None, "a number's stitch is unclear"
        assert distance(center, lines[touched[0]]) < 0.5, "a number is off its stitch"
        numbers[touched[0]] = int(badge[-1].text)
        for arrow in badge.findall("{*}path"):
            assert_arrow_is_clear(arrow, center, centers, holes)
            x, y = end_pointed_at(arrow, center, lines[touched[0]])
            arrows[touched[0]] = columns[x] + rows[y]
    return numbers, arrows, {columns[x] + rows[y] for x, y in holes}


def drawing_on(page):
    [drawing] = [part for part in page if not part.tag.endswith(("}title", "}style", "}rect"))]
    return drawing


def scale_on(drawing, width, height):
    """Returns the millimetres to a pixel when the drawing fills such a page inside its margins."""
    _, _, across, down = map(Fraction, drawing.get("viewBox").split())
    return min((width - 20) / across, (height - 20) / down)


def best_way_up(drawing, paper):
    return max([PAPERS[paper], PAPERS[paper][::-1]], key=lambda size: scale_on(drawing, *size))


def can_be_read_on(drawing, paper):
    scale = scale_on(drawing, *best_way_up(drawing, paper))
    sizes = [Fraction(badge[-1].get("font-size")) for badge in with_class(drawing, "number")]
    sizes.append(Fraction(drawing.get("font-size")))  # The key's list is set in this.
    return min(sizes) * scale >= SIX_POINTS


def assert_fills_page(page, paper):
    drawing = drawing_on(page)
    width, height = best_way_up(drawing, paper)
    assert (page.get("width"), page.get("height")) == (f"{width}mm", f"{height}mm"), "wrong page"
    assert page.get("viewBox") == f"0 0 {width} {height}", "a page's unit isn't the millimetre"
    assert page.find("{*}style").text == f"@page {{ size: {width}mm {height}mm; margin: 0 }}"

    # A viewer scales an inner <svg> to fill its box, and shows nothing outside it.
    box = [float(drawing.get(name)) for name in ["x", "y", "width", "height"]]
    assert drawing.tag.endswith("}svg") and box == [10, 10, width - 20, height - 20], "wrong margins"
    assert drawing.get("preserveAspectRatio") == "xMidYMin meet", "stretched, cut or off center"


def assert_right_paper(pages, advice):
    assert all(page.get("width", "").endswith("mm") for page in pages), "a sheet has no true size"
    drawings = [drawing_on(page) for page in pages]
    enough = [paper for paper in PAPERS if all(can_be_read_on(each, paper) for each in drawings)]
    too_large = "Too large to read even on A0 paper: try a smaller grid."
    assert advice == [f"Print both on {enough[0]} paper." if enough else too_large]
    for page in pages:
        assert_fills_page(page, enough[0] if enough else "A0")


def read_sheet(page):
    sheet = drawing_on(page)
    assert_both_sides_show(sheet)
    listed = [" ".join(text.text for text in step) for step in with_class(sheet, "step")]
    front, front_arrows, front_holes = read_side(sheet, "front")
    back, back_arrows, back_holes = read_side(sheet, "back")
    in_use = {hole for _, ends in front for hole in ends}
    assert front_holes == back_holes == in_use, "a hole that isn't in use is dark"
    return front | back, front_arrows | back_arrows, listed


def level_on(page):
    """Returns the level, which has to be on a line below the rules, and inside the edge."""
    sheet = drawing_on(page)
    [footer] = with_class(sheet, "footer")
    rules, [level] = [line for line in footer if not line.get("class")], with_class(footer, "level")
    (_, top), size = arguments_of(footer, "translate"), float(sheet.get("font-size"))
    last_rule, baseline = top + max(float(rule.get("y")) for rule in rules), top + float(level.get("y"))
    _, (_, _, _, cloth_bottom) = place_on_page(sheet, "back")
    height = float(sheet.get("viewBox").split()[3])
    assert baseline - size > max(last_rule + size / 3, cloth_bottom), "the level touches something"
    assert baseline + size / 3 < height, "the level is cut off"
    assert height == last_rule + 52, "the level has made the drawing taller"
    return level.text.removeprefix("Level: ")


def assert_warns_of_crossings(puzzle, key):
    """The warning has to be at the rules' size, and on the level's line, where it takes no paper."""
    sheet = drawing_on(puzzle)
    [footer] = with_class(sheet, "footer")
    warnings = [line for line in footer if line.text == WARNING]
    assert len(warnings) == 1, "the puzzle doesn't say that crossings are no clue"
    assert WARNING not in "".join(key.itertext()), "the key says that crossings are no clue"

    [warning], [level] = warnings, with_class(footer, "level")
    assert set(warning.keys()) == {"class", "x", "y"} and warning.get("y") == level.get("y")
    letter = 0.6 * float(sheet.get("font-size"))  # Wider than the average in Georgia or a fallback.
    (left, _), start = arguments_of(footer, "translate"), float(warning.get("x"))
    assert start > letter * (len(level.text) + 2), "the warning touches the level"
    assert left + start + letter * len(WARNING) < float(sheet.get("viewBox").split()[2]), "cut off"


def count_routes(numbers):
    given = set(numbers.values())

    def go_on(hole, last_side, left):
        if not left:
            return 1
        number = len(numbers) - len(left) + 1
        return sum(
            go_on(min(ends - {hole}), side, left - {(side, ends)})
            for side, ends in left
            if side != last_side and hole in ends
            and numbers[side, ends] == (number if number in given else None)
        )

    holes = {hole for _, ends in numbers for hole in ends}
    return sum(go_on(hole, None, set(numbers)) for hole in holes)


def run_program(chart, seed, *options):
    """Returns the lines that it prints, and the pages of its puzzle and key."""
    command = [os.environ["PROGRAM"], "-", "guild/sheets", "--seed", str(seed), *options]
    printed = subprocess.check_output(command, input=chart, text=True).splitlines()
    print(*printed)
    pages = [ElementTree.parse(f"guild/sheets/{name}.svg").getroot() for name in ["puzzle", "key"]]
    return printed, pages


def make_puzzle(chart, seed):
    """Returns the puzzle's stitches and numbers, once its key and paper have been checked."""
    printed, pages = run_program(chart, seed)
    assert_right_paper(pages, printed[1:-1])
    assert printed[-1].startswith(f"Level: {level_on(pages[0])}. Seed: {seed}. ")
    assert_warns_of_crossings(*pages)
    (puzzle, *spoilers), (key, arrows, listed) = map(read_sheet, pages)
    assert not any(spoilers) and puzzle.keys() == key.keys()
    assert all(number in [None, key[stitch]] for stitch, number in puzzle.items())
    assert sorted(key.values()) == list(range(1, len(listed) + 1))

    hole = listed[0].split()[2]
    for number, (side, ends) in enumerate(sorted(key, key=key.get), 1):
        [next_hole] = ends - {hole}
        assert side == ("front" if number % 2 else "back")
        assert listed[number - 1] == f"{number} {side} {hole} → {next_hole}"
        assert arrows[side, ends] == next_hole, "an arrow points backward"
        hole = next_hole
    return puzzle


def random_chart(rng):
    """Returns a chart, and the stitches that were drawn on it. Narrow grids force bowed threads."""
    rows, columns = rng.choice([(1, 26), (26, 1), (2, 26), (2, 6), (3, 3), (5, 5), (26, 26)])
    wanted, longest = rng.randint(3, 20), rng.choice([1, 3, 25])
    marks, stitches = {}, set()
    for _ in range(2000):
        row, column, length = rng.randrange(rows), rng.randrange(columns), rng.randint(1, longest)
        mark, down, right = rng.choice([("-", 0, 1), ("|", 1, 0), ("/", -1, 1), ("\\", 1, 1)])
        ends = [(row, column), (row + length * down, column + length * right)]
        if len(stitches) == wanted or not (0 <= ends[1][0] < rows and ends[1][1] < columns):
            continue
        run = "o" + mark * (2 * length - 1) + "o"
        places = [(2 * row + step * down, 2 * column + step * right) for step in range(len(run))]
        both = [marks.get(place, "") + new for place, new in zip(places, run)]
        merged = [{"oo": "o", "/\\": "X", "\\/": "X"}.get(pair, pair) for pair in both]
        if all(len(cell) == 1 for cell in merged):
            marks.update(zip(places, merged))
            stitches.add(frozenset(f"{chr(ord('A') + x)}{y + 1}" for y, x in ends))

    lines = ["".join(marks.get((y, x), " ") for x in range(2 * columns)) for y in range(2 * rows)]
    return ("\n".join(lines), stitches) if len(stitches) >= 2 else random_chart(rng)


def bare_grid(rows, columns):
    """Returns a chart with two stitches at its top left."""
    start = ["o-o-o"] if rows == 1 else list("o|o|o") if columns == 1 else ["o-o", "|"]
    lines = "\n\n".join([". " * columns] * rows).split("\n")
    pairs = itertools.zip_longest(start, lines, fillvalue="")
    return "\n".join(marks + line[len(marks):] for marks, line in pairs)


def front_of(puzzle):
    return {ends for side, ends in puzzle if side == "front"}


def assert_fair(puzzle):
    assert count_routes(puzzle) == 1
    for stitch, number in puzzle.items():
        assert number is None or count_routes(puzzle | {stitch: None}) > 1


def main():
    front = {"-".join(sorted(ends)) for ends in front_of(make_puzzle(FLAG, 1))}
    assert front == set("A1-D1 A1-A3 A1-B2 C2-D1 B2-C2 C2-D3 A3-D3 A3-A4 D4-E4".split())

    for chart in [FLAG, SPLIT_LINE, LONG_DASH, TWO_ROWS, CROSSES]:
        for seed in [1, 2, 3]:
            assert_fair(make_puzzle(chart, seed))

    assert_fair(make_puzzle(TWO_ROWS, 902))  # A thread could be bowed along another here.
    assert_fair(make_puzzle(FAR_DASHES, 397))  # And two bowed threads could merge here.

    for seed in range(100):
        chart, stitches = random_chart(random.Random(seed))
        print(f"Random chart {seed}:", end=" ", flush=True)
        puzzle = make_puzzle(chart, seed)
        assert front_of(puzzle) == stitches
        if len(stitches) <= 10:  # Counting routes takes too long on more.
            assert_fair(puzzle)

    for rows, columns in itertools.product(range(1, 27), repeat=2):
        if rows * columns > 2:
            print(f"{rows} by {columns} holes:", end=" ", flush=True)
            make_puzzle(bare_grid(rows, columns), 1)

    for chart in [LARGEST_LATTICE, LARGEST_GRID]:
        assert len(make_puzzle(chart, 1)) == 119


if __name__ == "__main__":
    main()
