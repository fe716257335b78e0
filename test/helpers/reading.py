"""Reads what's drawn on a sheet. Whether that's right is for checks.py and the scripts to say."""
import cmath
import collections
import math
import re

from .lines import distance, distance_to_piece, points_along

SIDES = ["front", "back"]

# One side of the cloth. Its columns and rows map places to their names, its holes are the places of
# the dark ones, and its threads are in the order that they're painted, so the last is on top.
Panel = collections.namedtuple("Panel", "side element columns rows holes threads badges")

# A stitch is its side and the names of its two holes. The number is None if it has no badge.
Thread = collections.namedtuple("Thread", "stitch number line element")

# A number in its ring, with the lines of the threads that the ring touches.
Badge = collections.namedtuple("Badge", "number center arrows touched element")


def with_class(parent, name):
    return [element for element in parent.iter() if element.get("class") == name]


def drawing_on(page):
    [drawing] = [part for part in page if not part.tag.endswith(("}title", "}style", "}rect"))]
    return drawing


def arguments_of(element, function):
    """Returns the numbers in a transform such as "translate(3 4)". It can't read any other kind."""
    [arguments] = re.fullmatch(rf"{function}\(([^()]*)\)", element.get("transform")).groups()
    return tuple(float(word) for word in arguments.split())


def place_on_page(sheet, side):
    """Returns where the side's origin and its cloth's edges are. It may only have been moved there,
    since to flip or turn it would undo the mirroring."""
    [panel] = with_class(sheet, side)
    [frame] = [group for group in sheet if panel in group]
    x, y = arguments_of(frame, "translate")
    across, down = arguments_of(panel, "translate")
    top, width, height = (float(frame.find("{*}rect").get(name)) for name in ["y", "width", "height"])
    return (x + across, y + down), (x, y + top, x + width, y + top + height)


def read_badge(element, lines):
    center = arguments_of(element, "translate")
    touched = [line for line in lines if distance(center, line) < 15]
    return Badge(int(element[-1].text), center, element.findall("{*}path"), touched, element)


def read_panel(page, side):
    [element] = with_class(drawing_on(page), side)
    columns = {float(text.get("x")): text.text for text in with_class(element, "column")}
    rows = {float(text.get("y")): text.text for text in with_class(element, "row")}
    holes = {(float(dot.get("cx")), float(dot.get("cy"))) for dot in element.findall(".//*[@r='6.5']")}
    groups = with_class(element, "stitch")
    lines = [points_along(group[0].get("d")) for group in groups]
    badges = [read_badge(badge, lines) for badge in with_class(element, "number")]
    panel = Panel(side, element, columns, rows, holes, [], badges)
    for group, line in zip(groups, lines):
        stitch = (side, frozenset(hole_name(panel, end) for end in [line[0], line[-1]]))
        number = next((badge.number for badge in badges if line in badge.touched), None)
        panel.threads.append(Thread(stitch, number, line, group))
    return panel


def read_panels(page):
    return [read_panel(page, side) for side in SIDES]


def hole_name(panel, place):
    x, y = place
    return panel.columns[x] + panel.rows[y]


def numbers_on(panels):
    """Returns every stitch, with its number or None."""
    return {thread.stitch: thread.number for panel in panels for thread in panel.threads}


def tip_of(arrow):
    """Returns where the arrow's tip is, from the center of its number."""
    outline = [float(word) for word in arrow.get("d").split() if word not in "MLZ"]
    [degrees] = arguments_of(arrow, "rotate")
    tip = max(map(complex, outline[::2], outline[1::2]), key=abs)
    return tip * cmath.rect(1, math.radians(degrees))


def turn_from_thread(arrow, badge):
    """Returns the degrees between the arrow and the way that its thread's line runs there."""
    [line] = badge.touched
    start, end = min(zip(line, line[1:]), key=lambda piece: distance_to_piece(badge.center, *piece))
    return abs(math.degrees(cmath.phase(tip_of(arrow) / (complex(*end) - complex(*start)))))


def end_pointed_at(arrow, badge):
    [line] = badge.touched
    return line[-1] if turn_from_thread(arrow, badge) < 90 else line[0]


def arrows_on(panels):
    """Returns each number that has an arrow, with the hole that you reach by following it."""
    return {badge.number: hole_name(panel, end_pointed_at(arrow, badge))
            for panel in panels for badge in panel.badges for arrow in badge.arrows}


def steps_on(page):
    """Returns the lines of the key's list, such as "1 front A1 → B1"."""
    return [" ".join(text.text for text in step) for step in with_class(drawing_on(page), "step")]


def level_on(page):
    [level] = with_class(drawing_on(page), "level")
    return level.text.removeprefix("Level: ")
