#!/usr/bin/env python3
"""Redirects the built program's standard input from files, which a simulated machine can't do."""
import os
import pathlib
import subprocess

CHART = "o-o-o\n"
NAMES = ["puzzle.svg", "key.svg", "nudges.txt"]


def run(script):
    """Runs a line of shell, with the chart in each of the three places in a new folder "out"."""
    subprocess.run("rm -rf out && mkdir out", shell=True, check=True)
    for name in NAMES:
        pathlib.Path("out", name).write_text(CHART)
    ended = subprocess.run(script, shell=True, capture_output=True, text=True, timeout=20)
    return ended.returncode, ended.stdout, ended.stderr


def assert_refused(script):
    refusal = "one-thread: a sheet would replace the chart: choose another folder\n"
    assert run(script) == (2, "", refusal), script
    assert {name: pathlib.Path("out", name).read_text() for name in os.listdir("out")} \
        == dict.fromkeys(NAMES, CHART), script


def main():
    assert_refused('"$PROGRAM" - out < out/nudges.txt')


if __name__ == "__main__":
    main()
