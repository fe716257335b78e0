#!/usr/bin/env python3
"""Gives the built program input that doesn't end, and checks that it soon stops reading."""
import os
import subprocess

LIMIT = 20000
EXTRA = 100


def assert_refused(chart, stdin=None):
    command = [os.environ["PROGRAM"], chart, "sheets"]
    run = subprocess.run(command, stdin=stdin, capture_output=True, text=True, timeout=20)
    assert run.stderr == "one-thread: a chart can be at most 20000 bytes\n", run.stderr
    assert (run.returncode, run.stdout) == (1, "")
    assert not os.path.exists("sheets"), "a folder was made"


def main():
    # The pipe stays open, so a program that reads on to its end never answers.
    os.mkfifo("pipe")
    writer = os.open("pipe", os.O_RDWR | os.O_NONBLOCK)
    for chart in ["-", "pipe"]:
        os.write(writer, b"-" * (LIMIT + 1 + EXTRA))
        with open("pipe") as reader:
            assert_refused(chart, reader)
        assert len(os.read(writer, LIMIT)) == EXTRA, "it read on past the limit"

    with open("dashes.txt", "w") as file:
        file.write("-" * 20_000_000)
    assert_refused("dashes.txt")
    with open("dashes.txt") as file:
        assert_refused("-", file)


if __name__ == "__main__":
    main()
