"""Reads what's drawn on a sheet."""
import cmath
import itertools
import math

from .lines import distance, distance_to_piece, points_along, shares_touching


def with_class(parent, name):
    return [element for element in parent.iter() if element.get("class") == name]


def arguments_of(element, function):
    """Returns the numbers in a transform such as "translate(3 4)"."""
    name, arguments = element.get("transform").rstrip(")").split("(")
    assert name == function
    return tuple(float(word) for word in arguments.split())


def tip_of(arrow):
    """Returns where the arrow's tip is, from the center of its number."""
    outline = [float(word) for word in arrow.get("d").split() if word not in "MLZ"]
    [degrees] = arguments_of(arrow, "rotate")
    tip = max(map(complex, outline[::2], outline[1::2]), key=abs)
    return tip * cmath.rect(1, math.radians(degrees))


def assert_arrow_is_clear(arrow, center, centers, holes):
    tip = complex(*center) + tip_of(arrow)
    assert all(abs(tip - complex(*hole)) > 6.5 for hole in holes), "an arrow covers a hole"
    others = [complex(*other) for other in centers if other != center]
    assert all(abs(tip - other) > 13 for other in others), "an arrow covers a number"


def end_pointed_at(arrow, center, line):
    """Returns the end of the line that you reach by following the arrow along it."""
    tip = tip_of(arrow)
    start, end = min(zip(line, line[1:]), key=lambda piece: distance_to_piece(center, *piece))
    turn = abs(math.degrees(cmath.phase(tip / (complex(*end) - complex(*start)))))
    assert turn < 1 or turn > 179, f"an arrow points {turn:.0f} degrees off its thread"
    return line[-1] if turn < 1 else line[0]


def assert_digits_fit(badge, panel):
    ring, digits = badge[-2:]
    size = float(digits.get("font-size", panel.get("font-size")))
    width, height = 0.556 * size * len(digits.text), 0.72 * size  # In bold Helvetica and Arial.
    baseline = float(digits.get("y"))
    room = float(ring.get("r")) - float(ring.get("stroke-width")) / 2
    assert math.hypot(width / 2, max(baseline, height - baseline)) < room, "digits touch their ring"


def assert_threads_are_clear(lines, holes):
    for line in lines:
        for hole in holes - {line[0], line[-1]}:
            assert distance(hole, line) > 15, "a stitch runs over a hole"
        others = [other for other in lines if other is not line]
        for other, share in zip(others, shares_touching(line, others)):
            assert share <= 1 / 3, "a stitch lies along another"
            is_bowed = len(line) > 2 or len(other) > 2
            if is_bowed and not {line[0], line[-1]} & {other[0], other[-1]}:
                assert share * math.dist(line[0], line[-1]) < 100, "two stitches merge and part"


def place_on_page(sheet, side):
    """Returns where the side's origin and its cloth's edges are. It may only have been moved there,
    since to flip or turn it would undo the mirroring."""
    [panel] = with_class(sheet, side)
    [frame] = [group for group in sheet if panel in group]
    x, y = arguments_of(frame, "translate")
    across, down = arguments_of(panel, "translate")
    top, width, height = (float(frame.find("{*}rect").get(name)) for name in ["y", "width", "height"])
    return (x + across, y + down), (x, y + top, x + width, y + top + height)


def assert_both_sides_show(sheet):
    _, (left, top, front_right, front_bottom) = place_on_page(sheet, "front")
    _, (back_left, back_top, right, bottom) = place_on_page(sheet, "back")
    _, _, width, height = map(float, sheet.get("viewBox").split())
    assert back_left > front_right or back_top > front_bottom, "the back covers the front"
    assert 0 < left and 0 < top and right < width and bottom < height, "a side leaves the page"


def read_side(sheet, side):
    """Returns the side's stitches, each with its number or None, the holes that arrows lead to, and
    the holes that are dark."""
    [panel] = with_class(sheet, side)
    columns = {float(text.get("x")): text.text for text in with_class(panel, "column")}
    rows = {float(text.get("y")): text.text for text in with_class(panel, "row")}
    assert [columns[x] for x in sorted(columns)] == sorted(columns.values(), reverse=side == "back")
    assert [int(rows[y]) for y in sorted(rows)] == list(range(1, len(rows) + 1))

    (origin_x, origin_y), (left, top, right, bottom) = place_on_page(sheet, side)
    lines = {}
    for group in with_class(panel, "stitch"):
        line = points_along(group[0].get("d"))
        stitch = (side, frozenset(columns[x] + rows[y] for x, y in [line[0], line[-1]]))
        assert side == "back" or len(line) == 2, "a stitch of the design is bent"
        assert stitch not in lines, "a stitch hides another"
        assert all(
            left + 13 < origin_x + x < right - 13 and top + 13 < origin_y + y < bottom - 13
            for x, y in line
        ), "a stitch leaves the cloth"
        lines[stitch] = line

    holes = {(float(dot.get("cx")), float(dot.get("cy"))) for dot in panel.findall(".//*[@r='6.5']")}
    assert holes >= {line[end] for line in lines.values() for end in [0, -1]}
    assert_threads_are_clear(list(lines.values()), holes)

    numbers, arrows = dict.fromkeys(lines), {}
    badges = with_class(panel, "number")
    centers = [arguments_of(badge, "translate") for badge in badges]
    assert all(math.dist(*pair) > 26 for pair in itertools.combinations(centers, 2)), "numbers touch"
    for badge, center in zip(badges, centers):
        assert all(math.dist(center, hole) > 19.5 for hole in holes), "a number covers a hole"
        assert_digits_fit(badge, panel)
        touched = [stitch for stitch, line in lines.items() if distance(center, line) < 15]
        assert len(touched) == 1 and numbers[touched[0]] is None, "a number's stitch is unclear"
        assert distance(center, lines[touched[0]]) < 0.5, "a number is off its stitch"
        numbers[touched[0]] = int(badge[-1].text)
        for arrow in badge.findall("{*}path"):
            assert_arrow_is_clear(arrow, center, centers, holes)
            x, y = end_pointed_at(arrow, center, lines[touched[0]])
            arrows[touched[0]] = columns[x] + rows[y]
    return numbers, arrows, {columns[x] + rows[y] for x, y in holes}


def drawing_on(page):
    [drawing] = [part for part in page if not part.tag.endswith(("}title", "}style", "}rect"))]
    return drawing


def read_sheet(page):
    sheet = drawing_on(page)
    assert_both_sides_show(sheet)
    listed = [" ".join(text.text for text in step) for step in with_class(sheet, "step")]
    front, front_arrows, front_holes = read_side(sheet, "front")
    back, back_arrows, back_holes = read_side(sheet, "back")
    in_use = {hole for _, ends in front for hole in ends}
    assert front_holes == back_holes == in_use, "a hole that isn't in use is dark"
    return front | back, front_arrows | back_arrows, listed


def level_on(page):
    """Returns the level, which has to be on a line below the rules, and inside the edge."""
    sheet = drawing_on(page)
    [footer] = with_class(sheet, "footer")
    rules, [level] = [line for line in footer if not line.get("class")], with_class(footer, "level")
    (_, top), size = arguments_of(footer, "translate"), float(sheet.get("font-size"))
    last_rule, baseline = top + max(float(rule.get("y")) for rule in rules), top + float(level.get("y"))
    _, (_, _, _, cloth_bottom) = place_on_page(sheet, "back")
    height = float(sheet.get("viewBox").split()[3])
    assert baseline - size > max(last_rule + size / 3, cloth_bottom), "the level touches something"
    assert baseline + size / 3 < height, "the level is cut off"
    assert height == last_rule + 52, "the level has made the drawing taller"
    return level.text.removeprefix("Level: ")
