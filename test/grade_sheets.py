#!/usr/bin/env python3
"""Grades the built program's puzzles from their pictures, by a slow model of the README's method."""
import collections
import pathlib
import random
import sys

sys.dont_write_bytecode = True
from helpers.charts import CROSSES, FLAG, LARGEST_GRID, LARGEST_LATTICE, random_chart
from helpers.checks import assert_legible, assert_level_is_clear
from helpers.program import run_program
from helpers.reading import level_on, numbers_on, read_panels, steps_on

LIMITS = {"easy": 5, "medium": 20, "hard": 80}

# One stitch, sewn one way. A trail maps numbers to these, and so does what's settled.
Pass = collections.namedtuple("Pass", "stitch start finish")


def can_end_at(puzzle, hole):
    sides = [side for side, ends in puzzle if hole in ends]
    return sides.count("front") > sides.count("back")


def passes_for(puzzle, settled, number):
    numbers = puzzle | {sewn.stitch: given for given, sewn in settled.items()}
    is_taken = number in numbers.values()
    for stitch in puzzle:
        side, (one, other) = stitch
        if side != ("front" if number % 2 else "back"):
            continue
        if numbers[stitch] != (number if is_taken else None):
            continue
        for start, finish in [(one, other), (other, one)]:
            if (Pass(stitch, finish, start) not in settled.values()
                    and (number != 1 or can_end_at(puzzle, start))
                    and (number != len(puzzle) or can_end_at(puzzle, finish))):
                yield Pass(stitch, start, finish)


def can_add(trail, number, sewn):
    return ((number - 1 not in trail or trail[number - 1].finish == sewn.start)
            and (number + 1 not in trail or trail[number + 1].start == sewn.finish)
            and all(other.stitch != sewn.stitch for other in trail.values()))


def sweep(puzzle, settled, numbers, limit):
    trails = [{}]
    for number in numbers:
        passes = list(passes_for(puzzle, settled, number))
        trails = [trail | {number: sewn} for trail in trails for sewn in passes
                  if can_add(trail, number, sewn)]
        if len(trails) > limit:
            return
        settled.update(set.intersection(*(set(trail.items()) for trail in trails)))


def settle(puzzle, given, limit):
    settled, before = dict(given), None
    while settled != before:
        before = dict(settled)
        for start in {1, len(puzzle), *filter(None, puzzle.values()), *settled}:
            sweep(puzzle, settled, range(start, len(puzzle) + 1), limit)
            sweep(puzzle, settled, range(start, 0, -1), limit)
    return settled


def nudges_for(puzzle, key):
    settled = settle(puzzle, {}, LIMITS["easy"])
    while settled != key:
        number = min(key.keys() - settled.keys())
        (side, _), start, finish = key[number]
        yield f"{number} {side} {start} to {finish}\n"
        settled = settle(puzzle, settled | {number: key[number]}, LIMITS["easy"])


def checked_level(chart, seed):
    printed, pages = run_program(chart, seed)
    puzzle_panels, key_panels = map(read_panels, pages)
    assert_legible(pages[0], puzzle_panels)
    assert_legible(pages[1], key_panels)
    assert_level_is_clear(pages[0])

    puzzle, listed = numbers_on(puzzle_panels), steps_on(pages[1])
    key = {int(number): Pass((side, frozenset([start, finish])), start, finish)
           for number, side, start, _, finish in map(str.split, listed)}
    enough = (level for level, limit in LIMITS.items() if settle(puzzle, {}, limit) == key)
    level, nudges = next(enough, "fiendish"), list(nudges_for(puzzle, key))
    assert printed[-1] == f"Level: {level}. Seed: {seed}. Nudges: {len(nudges)}."
    assert level_on(pages[0]) == level
    assert pathlib.Path("guild/sheets/nudges.txt").read_text() == "".join(nudges)
    return level


def main():
    cases = [(random_chart(random.Random(seed))[0], seed) for seed in range(60)]
    cases += [(chart, seed) for chart in [FLAG, CROSSES] for seed in range(10)]
    cases += [(LARGEST_LATTICE, 1), (LARGEST_GRID, 1)]
    levels = collections.Counter(checked_level(*case) for case in cases)
    print(levels)
    assert len(levels) == 4, "a level wasn't tried"


if __name__ == "__main__":
    main()
