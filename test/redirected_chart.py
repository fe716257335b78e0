#!/usr/bin/env python3
"""Redirects the built program's standard input from files, which a simulated machine can't do."""
import itertools
import os
import pathlib
import subprocess

CHART = "\n\no-o-o\n"
NAMES = ["puzzle.svg", "key.svg", "nudges.txt"]

# The ways to give the program a file as its chart.
WAYS = [
    '"$PROGRAM" {file} out',
    '"$PROGRAM" - out < {file}',
    '"$PROGRAM" - ./out/ < {file}',
    '"$PROGRAM" /dev/stdin out < {file}',
    'ln -sf {file} link && "$PROGRAM" - out < link',
    'ln -f {file} twin && "$PROGRAM" - out < twin',
    '"$PROGRAM" - out <> {file}',
    '(read first && read second && "$PROGRAM" - out) < {file}',
]


def run(script):
    """Runs a line of shell, with the chart in each of the three places in a new folder "out"."""
    subprocess.run("rm -rf out && mkdir out", shell=True, check=True)
    for name in NAMES:
        pathlib.Path("out", name).write_text(CHART)
    ended = subprocess.run(script, shell=True, capture_output=True, text=True, timeout=20)
    return ended.returncode, ended.stdout, ended.stderr


def assert_refused(script):
    refusal = "one-thread: a sheet would replace the chart: choose another folder\n"
    assert run(script) == (2, "", refusal), script
    assert {name: pathlib.Path("out", name).read_text() for name in os.listdir("out")} \
        == dict.fromkeys(NAMES, CHART), script


def main():
    for name, way in itertools.product(NAMES, WAYS):
        assert_refused(way.format(file=f"out/{name}"))

    for way in WAYS:
        code, _, complaint = run("cp out/key.svg out/chart.txt && " + way.format(file="out/chart.txt"))
        assert (code, complaint) == (0, ""), way
        assert pathlib.Path("out/chart.txt").read_text() == CHART

    assert run('cat out/nudges.txt | "$PROGRAM" - out')[0] == 0, "a pipe can't be traced"


if __name__ == "__main__":
    main()
