"""The checks that several scripts make, before they trust what they've read from a sheet."""
import itertools
import math

from .lines import distance, shares_touching
from .reading import (arguments_of, drawing_on, hole_name, place_on_page, tip_of, turn_from_thread,
                      with_class)


def assert_legible(page, panels):
    """Checks that a stitcher could make out every hole, stitch, number and arrow on both sides."""
    sheet = drawing_on(page)
    assert_both_sides_show(sheet)
    in_use = {hole for thread in panels[0].threads for hole in thread.stitch[1]}
    for panel in panels:
        assert_coordinates_are_in_order(panel)
        assert_stitches_are_whole(sheet, panel)
        assert {hole_name(panel, hole) for hole in panel.holes} == in_use, "the wrong holes are dark"
        assert_threads_are_clear([thread.line for thread in panel.threads], panel.holes)
        assert_numbers_are_clear(panel)


def assert_both_sides_show(sheet):
    _, (left, top, front_right, front_bottom) = place_on_page(sheet, "front")
    _, (back_left, back_top, right, bottom) = place_on_page(sheet, "back")
    _, _, width, height = map(float, sheet.get("viewBox").split())
    assert back_left > front_right or back_top > front_bottom, "the back covers the front"
    assert 0 < left and 0 < top and right < width and bottom < height, "a side leaves the page"


def assert_coordinates_are_in_order(panel):
    letters = [panel.columns[x] for x in sorted(panel.columns)]
    assert letters == sorted(letters, reverse=panel.side == "back")
    assert [int(panel.rows[y]) for y in sorted(panel.rows)] == list(range(1, len(panel.rows) + 1))


def assert_stitches_are_whole(sheet, panel):
    (origin_x, origin_y), (left, top, right, bottom) = place_on_page(sheet, panel.side)
    stitches = {thread.stitch for thread in panel.threads}
    assert len(stitches) == len(panel.threads), "a stitch hides another"
    for line in (thread.line for thread in panel.threads):
        assert panel.side == "back" or len(line) == 2, "a stitch of the design is bent"
        assert panel.holes >= {line[0], line[-1]}, "a stitch doesn't end at a dark hole"
        assert all(
            left + 13 < origin_x + x < right - 13 and top + 13 < origin_y + y < bottom - 13
            for x, y in line
        ), "a stitch leaves the cloth"


def assert_threads_are_clear(lines, holes):
    for line in lines:
        for hole in holes - {line[0], line[-1]}:
            assert distance(hole, line) > 15, "a stitch runs over a hole"
        others = [other for other in lines if other is not line]
        for other, share in zip(others, shares_touching(line, others)):
            assert share <= 1 / 3, "a stitch lies along another"
            is_bowed = len(line) > 2 or len(other) > 2
            if is_bowed and not {line[0], line[-1]} & {other[0], other[-1]}:
                assert share * math.dist(line[0], line[-1]) < 100, "two stitches merge and part"


def assert_numbers_are_clear(panel):
    for one, other in itertools.combinations(panel.badges, 2):
        assert math.dist(one.center, other.center) > 26, "numbers touch"
        assert one.touched != other.touched, "a stitch has two numbers"
    for badge in panel.badges:
        for hole in panel.holes:
            assert math.dist(badge.center, hole) > 19.5, "a number covers a hole"
        assert len(badge.touched) == 1, "a number's stitch is unclear"
        assert distance(badge.center, badge.touched[0]) < 0.5, "a number is off its stitch"
        assert_digits_fit(badge.element, panel.element)
        for arrow in badge.arrows:
            assert_arrow_is_clear(arrow, badge, panel)


def assert_digits_fit(badge, panel):
    ring, digits = badge[-2:]
    size = float(digits.get("font-size", panel.get("font-size")))
    width, height = 0.556 * size * len(digits.text), 0.72 * size  # In bold Helvetica and Arial.
    baseline = float(digits.get("y"))
    room = float(ring.get("r")) - float(ring.get("stroke-width")) / 2
    assert math.hypot(width / 2, max(baseline, height - baseline)) < room, "digits touch their ring"


def assert_arrow_is_clear(arrow, badge, panel):
    tip = complex(*badge.center) + tip_of(arrow)
    assert all(abs(tip - complex(*hole)) > 6.5 for hole in panel.holes), "an arrow covers a hole"
    others = [complex(*other.center) for other in panel.badges if other is not badge]
    assert all(abs(tip - other) > 13 for other in others), "an arrow covers a number"
    turn = turn_from_thread(arrow, badge)
    assert turn < 1 or turn > 179, f"an arrow points {turn:.0f} degrees off its thread"


def assert_level_is_clear(page):
    """The level has to be on a line below the rules, and inside the edge."""
    sheet = drawing_on(page)
    [footer] = with_class(sheet, "footer")
    rules, [level] = [line for line in footer if not line.get("class")], with_class(footer, "level")
    (_, top), size = arguments_of(footer, "translate"), float(sheet.get("font-size"))
    last_rule, baseline = top + max(float(rule.get("y")) for rule in rules), top + float(level.get("y"))
    _, (_, _, _, cloth_bottom) = place_on_page(sheet, "back")
    height = float(sheet.get("viewBox").split()[3])
    assert baseline - size > max(last_rule + size / 3, cloth_bottom), "the level touches something"
    assert baseline + size / 3 < height, "the level is cut off"
    assert height == last_rule + 52, "the level has made the drawing taller"
