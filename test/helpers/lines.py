"""Measures threads. A line is the list of points along one, in pixels."""
import math

PIECES = 400  # A curved thread is measured as this many straight ones.


def points_along(path):
    x0, y0, x1, y1, x2, y2 = (float(word) for word in path.split() if word not in "MQ")
    pieces = 1 if math.dist((x1, y1), ((x0 + x2) / 2, (y0 + y2) / 2)) < 0.1 else PIECES
    shares = [step / pieces for step in range(pieces + 1)]
    return [
        tuple((1 - t) ** 2 * a + 2 * t * (1 - t) * b + t * t * c
              for a, b, c in [(x0, x1, x2), (y0, y1, y2)])
        for t in shares
    ]


def distance_to_piece(point, start, end):
    point, start, end = complex(*point), complex(*start), complex(*end)
    share = min(max(((point - start) / (end - start)).real, 0), 1)
    return abs(start + share * (end - start) - point)


def distance(point, line):
    return min(distance_to_piece(point, *piece) for piece in zip(line, line[1:]))


def shares_touching(line, others):
    """Returns, for each other thread, the share of the line whose color it or its edge overlaps."""
    if len(line) == 2:
        line = [tuple(a + (b - a) * step / PIECES for a, b in zip(*line)) for step in range(PIECES)]
    points = line[4::8]
    coarse = [other[:-1:10] + other[-1:] for other in others]
    counts = [sum(distance(point, other) < 3 + 4.5 for point in points) for other in coarse]
    return [count / len(points) for count in counts]
