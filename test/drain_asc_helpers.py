"""Helpers for drain_asc.py, which write grids, run the small caller and read its layers."""

import contextlib
import ctypes
import itertools
import math
import subprocess
import sys
import tempfile
from dataclasses import dataclass
from pathlib import Path

PROGRAM = sys.argv.pop()
LAYERS = ["filled", "flows", "counts", "outlets"]


# ---- Writing grids ----


def drawn(*rows):
    """Returns a grid whose rows have a digit or a dot for each cell."""
    return f"ncols {len(rows[0])} nrows {len(rows)} " + " ".join("".join(rows)).replace(".", "-9999")


def between_walls(row):
    wall = "9" * len(row)
    return drawn(wall, row, wall)


def basin_with(middle, no_data):
    """Returns a basin of 3 by 3 cells that has the given word in its middle, and spills at 5."""
    return f"ncols 3\nnrows 3\nNODATA_value {no_data}\n9 9 9\n9 {middle} 9\n9 9 5\n"


def wrapped(ncols, nrows, words, lengths, line_end="\n"):
    """Returns a grid that has as many of the words on each line as `lengths` says."""
    words = iter(words)
    lines = [" ".join(itertools.islice(words, length)) for length in lengths]
    return line_end.join([f"ncols {ncols}", f"nrows {nrows}", *lines, ""])


def layouts(size):
    """Yields every way to put that many words on lines, as the length of each line."""
    yield [size]
    for first in range(1, size):
        yield from ([first, *rest] for rest in layouts(size - first))


# ---- The rule for gaps ----


def as_float(word):
    """Rounds a number to 32 bits."""
    return ctypes.c_float(float(word)).value


def is_gap(cell, no_data):
    cell, no_data = as_float(cell), as_float(no_data)
    are_huge = abs(cell) >= 1e30 and abs(no_data) >= 1e30
    return math.isnan(cell) or cell == no_data or are_huge and (cell < 0) == (no_data < 0)


# ---- Running the small caller ----


class Layer:
    """A grid that the small caller wrote. Its rows count from 0, as a sink's or a culvert's do."""

    def __init__(self, text):
        self.text, self.lines = text, text.splitlines()
        self.header, self.rows = self.lines[:6], self.lines[6:]
        self.fields = dict(line.split(" ") for line in self.header)
        self.no_data = self.fields["NODATA_value"]
        self.cells = " ".join(self.rows).split()
        self.gaps = [cell == self.no_data for cell in self.cells]


@dataclass
class Run:
    """How a run ended, what it printed, and the text of each file that it left beside in.asc, by name."""

    status: int
    printed: str
    files: dict

    @property
    def answer(self):
        return self.status, self.printed

    def layer(self, name):
        return Layer(self.files[f"out_{name}.asc"])


def refusal(complaint):
    """Returns the run that's refused with this complaint, which writes no layers."""
    return Run(1, f"drain_asc: {complaint}\n", {})


@contextlib.contextmanager
def folder_with(files):
    """Gives a new folder that holds these texts, by name."""
    with tempfile.TemporaryDirectory() as folder:
        for name, text in files.items():
            Path(folder, name).write_bytes(text.encode("latin-1"))
        yield Path(folder)


def run_among(files, *arguments):
    """Runs the small caller in a new folder that holds these files."""
    with folder_with(files) as folder:
        done = subprocess.run([PROGRAM, *arguments], cwd=folder, capture_output=True, encoding="latin-1")
        left = {path.name: path.read_text() for path in folder.iterdir() if path.name != "in.asc"}
    return Run(done.returncode, done.stdout + done.stderr, left)


def drain(text, *places, prefix="out"):
    return run_among({"in.asc": text}, "in.asc", prefix, *places)
