"""Runs the built program."""
import os
import subprocess
import xml.etree.ElementTree as ElementTree


def run_program(chart, seed, *options):
    """Returns the lines that it prints, and the pages of its puzzle and key."""
    command = [os.environ["PROGRAM"], "-", "guild/sheets", "--seed", str(seed), *options]
    printed = subprocess.check_output(command, input=chart, text=True).splitlines()
    print(*printed)
    pages = [ElementTree.parse(f"guild/sheets/{name}.svg").getroot() for name in ["puzzle", "key"]]
    return printed, pages
