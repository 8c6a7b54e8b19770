"""Tests the small caller, whose path is the only argument. caller.sh runs this."""

import itertools
import math
import random
import re
import subprocess
import sys
import unittest
from pathlib import Path

from drain_asc_helpers import (
    LAYERS, PROGRAM, Layer, Run, as_float, basin_with, between_walls, drain, drawn, folder_with, is_gap, layouts,
    refusal, run_among, wrapped,
)

VALLEY = Path("hosts/c/valley.asc").read_text()
ROAD, BRIDGE = between_walls("9548321"), between_walls("965.321")
ISLAND = drawn("9999999", "9.....9", "9.128.9", "9.....9", "9999999")
HOLLOW = "9999" "9143" "9999"
SWAPPED = refusal("in.asc: ncols and nrows look swapped")
LOWEST_FLOAT = "-3.4028234663852886e+38"

# These lie on both sides of each limit. As floats, 9.9999999e29 is huge and 9.999999e29 isn't, and
# 3.4028235e38 is finite and 3.4028236e38 isn't.
SIZES = """0 1 9999 9999.001 9e29 9.999999e29 9.9999999e29 1e30 1.70141e38 3.402823e38 3.4028235e38
    3.4028236e38 1e39 1.7976931348623157e308 1e999 inf nan""".split()
NUMBERS = [sign + size for sign in "+-" for size in SIZES]


class Layers(unittest.TestCase):
    def test_both_hollows_are_filled(self):
        run = drain(VALLEY)
        self.assertEqual(run.answer, (0, "cells raised: 6, outlets: 1, cells drained: 39\n"))
        self.assertEqual(run.layer("filled").header, Layer(VALLEY).header)
        self.assertEqual(run.layer("filled").rows[0], Layer(VALLEY).rows[0])
        self.assertEqual(run.layer("filled").rows[2], "18 15 16 13 13 13 12 11")
        self.assertEqual(run.layer("flows").rows[2], "1 2 1 1 1 1 1 0")
        self.assertEqual(run.layer("counts").rows[2].split()[-1], "39")
        self.assertEqual(run.layer("outlets").no_data, "-1")
        self.assertEqual(run.layer("outlets").rows[0], "23 23 23 23 23 23 23 -1")

    def test_a_sink_keeps_its_hollow(self):
        run = drain(VALLEY, "2,1")
        self.assertEqual(run.answer, (0, "cells raised: 3, outlets: 2, cells drained: 39\n"))
        self.assertEqual(run.layer("filled").rows[2], "18 11 16 13 13 13 12 11")
        self.assertEqual(run.layer("outlets").rows[2], "17 17 17 23 23 23 23 23")

    def test_each_direction_gets_its_esri_code(self):
        run = drain("ncols 3 nrows 3  9 9 9  9 1 9  9 9 9", "1,1")
        self.assertEqual(run.answer, (0, "cells raised: 0, outlets: 1, cells drained: 9\n"))
        self.assertEqual(run.layer("flows").rows, ["2 4 8", "1 0 16", "128 64 32"])
        self.assertEqual(run.layer("counts").rows, ["1 1 1", "1 9 1", "1 1 1"])

    def test_every_sink_is_marked(self):
        run = drain("ncols 3 nrows 2  6 5 4  3 2 1", "0,1", "1,0")
        self.assertEqual((run.status, run.layer("outlets").rows), (0, ["3 1 5", "3 5 5"]))

    def test_every_layer_keeps_its_place_on_the_map_and_its_gaps(self):
        header = ["ncols 3", "nrows 1", "xllcenter -500000.125", "yllcenter 4100000.75", "cellsize 0.5"]
        run = drain("\n".join([*header, "NODATA_value 0", "1234.56787 0 -1"]))
        self.assertEqual(run.status, 0)
        for layer, no_data, row in [
            ("filled", 0, "1234.56787 0 -1"),
            ("flows", -1, "0 -1 0"),
            ("counts", -1, "1 -1 1"),
            ("outlets", -1, "0 -1 2"),
        ]:
            with self.subTest(layer):
                self.assertEqual(run.layer(layer).lines, [*header, f"NODATA_value {no_data}", row])

    def test_older_layers_are_overwritten_even_if_one_is_the_input(self):
        older = {f"out_{layer}.asc": VALLEY for layer in LAYERS}
        self.assertEqual(run_among(older, "out_filled.asc", "out"), drain(VALLEY))


class Culverts(unittest.TestCase):
    def test_a_culvert_carries_water_under_a_road(self):
        run = drain(ROAD, "1,2:1,4")
        self.assertEqual(run.answer, (0, "cells raised: 0, outlets: 1, cells drained: 21\nculvert 1,2:1,4 drains 9\n"))
        self.assertEqual(run.layer("filled").rows[1], "9 5 4 8 3 2 1")
        self.assertEqual(run.layer("flows").rows[1], "1 1 256 1 1 1 0")
        self.assertEqual(run.layer("counts").rows[1], "1 6 9 1 15 18 21")
        self.assertEqual(run.layer("outlets").rows, ["13 13 13 13 13 13 13"] * 3)

    def test_each_culvert_given_gets_a_line(self):
        for text, places, totals in [
            (ROAD, ["1,4:1,2"], [0]),
            (ROAD, ["1,4:1,2", "1,2:1,4", "1,2:1,4"], [0, 9, 9]),
            (ROAD, ["1,2:1,4", "1,2"], [0]),
            (ROAD, ["0,1", "1,2:1,4", "2,1", "0,0:1,6"], [6, 1]),
            (
                between_walls("9182837"),
                ["1,1:1,3", "1,3:1,5", "1,5:1,1"],
                ["7, inlet raised from 1 to 7", "13, inlet raised from 2 to 7", "0, inlet raised from 3 to 7"],
            ),
        ]:
            with self.subTest(places):
                status, printed = drain(text, *places).answer
                culverts = [place for place in places if ":" in place]
                lines = [f"culvert {culvert} drains {total}" for culvert, total in zip(culverts, totals)]
                self.assertEqual((status, printed.splitlines()[1:]), (0, lines))

    def test_a_culvert_says_if_its_inlet_was_raised(self):
        for line in [
            "culvert 1,2:1,3 drains 9, inlet raised from 4 to 8",
            "culvert 1,2:1,4 drains 9",
            "culvert 1,2:0,2 drains 0, inlet raised from 4 to 8",
            "culvert 1,4:1,2 drains 0",
        ]:
            with self.subTest(line):
                status, printed = drain(ROAD, line.split()[1]).answer
                self.assertEqual((status, printed.splitlines()[1:]), (0, [line]))

    def test_a_culvert_that_floods_an_island_says_so(self):
        status, printed = drain(ISLAND, "--around-gaps", "2,2:0,0").answer
        self.assertEqual(
            (status, *printed.splitlines()),
            (0, "cells raised: 3, outlets: 20, cells drained: 23", "culvert 2,2:0,0 drains 3, inlet raised from 1 to 9"),
        )

    def test_every_culvert_line_agrees_with_the_layers(self):
        draw = random.Random(1)
        kinds_seen = set()
        for _ in range(200):
            words = draw.choices(["-2.5e20", "-0", "0", "1e-40", "100.1", "100.10001", "1234567.9", "3e38"], k=25)
            text = wrapped(5, 5, words, [5] * 5)
            culverts = [(inlet, (inlet + draw.randrange(1, 25)) % 25) for inlet in draw.sample(range(25), 4)]
            places = ["%d,%d:%d,%d" % (*divmod(inlet, 5), *divmod(exit, 5)) for inlet, exit in culverts]
            with self.subTest(text, places=places):
                run = drain(text, *places)
                filled, flows, counts = (run.layer(layer).cells for layer in LAYERS[:3])
                lines = []
                for place, (inlet, _) in zip(places, culverts):
                    ground = as_float(words[inlet])
                    is_taken, is_raised = flows[inlet] == "256", as_float(filled[inlet]) > ground
                    kinds_seen.add((is_taken, is_raised))
                    warning = f", inlet raised from {ground:.9g} to {filled[inlet]}" if is_raised else ""
                    lines.append(f"culvert {place} drains {counts[inlet] if is_taken else 0}{warning}")
                self.assertEqual((run.status, run.printed.splitlines()[1:]), (0, lines))

        self.assertEqual(len(kinds_seen), 4)


class AroundGaps(unittest.TestCase):
    def test_water_goes_round_a_dropout_only_if_asked(self):
        dropout = drawn("99999", "99699", "85.21", "99999")
        off, on = drain(dropout), drain(dropout, "--around-gaps")
        self.assertEqual(off.answer, (0, "cells raised: 0, outlets: 4, cells drained: 19\n"))
        self.assertEqual(off.layer("counts").rows[2], "1 6 -1 8 11")
        self.assertEqual(on.answer, (0, "cells raised: 1, outlets: 3, cells drained: 19\n"))
        self.assertEqual(on.layer("filled").rows[2], "8 6 -9999 2 1")
        self.assertEqual(on.layer("flows").rows[2], "1 128 -1 1 0")
        self.assertEqual(on.layer("counts").rows[2], "1 5 -1 14 17")
        self.assertEqual(on.layer("outlets").rows[2], "14 14 -1 14 14")

    def test_the_switch_may_be_anywhere_among_the_places_and_repeated(self):
        for places in ["--around-gaps 1,2:1,4", "1,2:1,4 --around-gaps --around-gaps"]:
            with self.subTest(places):
                run = drain(BRIDGE, *places.split())
                self.assertEqual(
                    run.answer, (0, "cells raised: 0, outlets: 1, cells drained: 20\nculvert 1,2:1,4 drains 9\n")
                )
                self.assertEqual(run.layer("flows").rows[1], "1 1 256 -1 1 1 0")
                self.assertEqual(run.layer("counts").rows[1], "1 6 9 -1 14 17 20")

        # Neither the sink nor the culvert relieves the dam, so these show that the switch is on.
        for places in itertools.permutations(["--around-gaps", "--around-gaps", "0,6", "1,4:1,5"]):
            with self.subTest(places):
                run = drain(BRIDGE, *places)
                self.assertEqual((run.status, run.layer("filled").rows[1]), (0, "9 9 9 -9999 3 2 1"))

    def test_a_sink_or_a_culvert_may_flood_an_island(self):
        for places, island in [([], "1 2 8"), (["2,4"], "8 8 8"), (["2,2:0,0"], "9 9 9")]:
            with self.subTest(places):
                run = drain(ISLAND, "--around-gaps", *places)
                self.assertEqual((run.status, run.layer("filled").rows[2]), (0, f"9 -9999 {island} -9999 9"))

    def test_the_switch_changes_no_refusal(self):
        for place, complaint in [
            ("1,3", "in.asc: a sink is on a cell that has no data"),
            ("1,2:1,3", "1,2:1,3: a culvert has an end on a cell that has no data"),
            ("--around-gap", "--around-gap: a sink is written as ROW,COLUMN"),
        ]:
            with self.subTest(place):
                self.assertEqual(drain(BRIDGE, "--around-gaps", place), refusal(complaint))


class Prefix(unittest.TestCase):
    def test_a_forgotten_prefix_gives_the_usage(self):
        usage = run_among({})
        self.assertEqual(usage, Run(2, usage.printed, {}))
        self.assertEqual(usage.printed.split()[:2], ["usage:", "drain_asc"])
        for arguments in ["--around-gaps", "1,2", "50,50", "1,2:1,4", "1,2 1,2:1,4"]:
            with self.subTest(arguments):
                first, *rest = arguments.split()
                self.assertEqual(drain(ROAD, *rest, prefix=first), usage)
                self.assertEqual(run_among({}, "absent.asc", first, *rest), usage)

    def test_a_prefix_may_have_a_comma_or_a_colon(self):
        for prefix, name in [("./1,2", "1,2"), ("run:1", "run:1")]:
            with self.subTest(prefix):
                run = drain(ROAD, prefix=prefix)
                self.assertEqual(run.answer, (0, "cells raised: 2, outlets: 1, cells drained: 21\n"))
                self.assertCountEqual(run.files, [f"{name}_{layer}.asc" for layer in LAYERS])

    def test_a_word_is_a_prefix_just_if_it_could_mean_nothing_else(self):
        usage, plain = run_among({}), drain(ROAD)

        # Each of these is tried as it is, and with any one character added, changed or left out.
        words = {
            word[:place] + added + word[place + removed :]
            for word in ["--around-gaps", "1,2", "1,2:1,4", "-1," + "9" * 20]
            for place in range(len(word) + 1)
            for added in ["", *"0,:+-. x"]
            for removed in [0, 1]
        }
        for word in sorted(words | {"", "7", "1:4", "1,2:1,4:1,5"}):
            with self.subTest(word):
                is_malformed = " is written as " in drain(ROAD, word).printed
                renamed = {name.replace("out", word, 1): text for name, text in plain.files.items()}
                self.assertEqual(drain(ROAD, prefix=word), Run(*plain.answer, renamed) if is_malformed else usage)


class HeaderAndNumbers(unittest.TestCase):
    def test_a_header_may_be_in_capitals_and_in_any_order(self):
        header = ["NROWS 1", "NCOLS 2", "XLLCENTER 10", "YLLCENTER 20", "CELLSIZE 5", "NODATA_VALUE 0"]
        filled = ["ncols 2", "nrows 1", "XLLCENTER 10", "YLLCENTER 20", "cellsize 5", "NODATA_value 0", "0 2"]
        for lines in itertools.permutations(header):
            with self.subTest(lines):
                run = drain("\n".join([*lines, "0 2"]))
                self.assertEqual(run.answer, (0, "cells raised: 0, outlets: 1, cells drained: 1\n"))
                self.assertEqual(run.layer("filled").lines, filled)

    def test_the_place_on_the_map_has_a_default_and_is_repeated_unchecked(self):
        for line in ["", "cellsize inf", "cellsize -1"]:
            with self.subTest(line):
                run = drain(f"ncols 2\nnrows 1\n{line}\n1 2\n")
                self.assertEqual(run.status, 0)
                for layer in LAYERS:
                    _ncols, _nrows, *place, _no_data = run.layer(layer).header
                    self.assertEqual(place, ["xllcorner 0", "yllcorner 0", line or "cellsize 1"])

    def test_a_bad_header_is_refused(self):
        bad_side = "in.asc: ncols and nrows have to be whole numbers, from 1 to 4,294,967,295"
        for header, complaint in [
            *[(f"ncols {side}\nnrows 1", bad_side) for side in ["0", "2.5", "-3", "4294967296"]],
            ("ncols 2\nnrows 1\nxdim 5", "xdim: unknown header line"),
        ]:
            with self.subTest(header):
                self.assertEqual(drain(f"{header}\n1 2\n"), refusal(complaint))

    def test_the_first_elevation_may_be_nan(self):
        run = drain("ncols 2 nrows 1 nan 4")
        filled = run.layer("filled")
        self.assertEqual((run.status, filled.no_data, filled.rows), (0, "-9999", ["-9999 4"]))

    def test_the_first_elevation_may_be_nan_as_windows_prints_it(self):
        run = drain("ncols 2 nrows 1 nan(snan) 4")
        self.assertEqual(run.answer, (0, "cells raised: 0, outlets: 1, cells drained: 1\n"))

    def test_the_first_elevation_is_read_as_any_other_is(self):
        numbers = ["7", ".5", "1E2", "nan", "NaN", "nan()", "nan(ind)", "NAN(0x1)"]
        for word in map("".join, itertools.product(["", "+", "-"], numbers)):
            with self.subTest(word):
                run = drain(f"ncols 2 nrows 1 {word} {word}")
                first, second = run.layer("filled").rows[0].split()
                self.assertEqual((run.status, first), (0, second))

    def test_a_damaged_number_is_read_whole_or_refused(self):
        for form, read_back in [
            ("ncols 1 nrows 1 cellsize {} 7", lambda layer: layer.fields["cellsize"]),
            ("ncols 1 nrows 1 {}", lambda layer: layer.rows[0]),
        ]:
            for place, byte in itertools.product(range(3), range(256)):
                word = "123"[:place] + chr(byte) + "123"[place + 1 :]
                is_number = re.fullmatch(r"\s*[-+]?[\d.]+([eE]\d)?\s*", word, re.ASCII)
                with self.subTest(text=form.format(word)):
                    run = drain(form.format(word))
                    self.assertEqual(run.status, 0 if is_number else 1)
                    if is_number:
                        self.assertAlmostEqual(float(read_back(run.layer("filled"))), float(word), 6)

    def test_a_file_that_is_cut_inside_its_last_number_is_accepted(self):
        run = drain("ncols 2\nnrows 1\n109 105\n"[:-2])
        self.assertEqual((run.status, run.layer("filled").rows), (0, ["109 10"]))


class NoData(unittest.TestCase):
    def test_the_no_data_value_has_esris_default(self):
        run = drain(VALLEY.replace("NODATA_value -9999\n", ""))
        self.assertEqual(run.answer, (0, "cells raised: 6, outlets: 1, cells drained: 39\n"))

    def test_a_cell_that_repeats_the_no_data_value_is_a_gap(self):
        for no_data in ["-3.4028235e+38", "7.038531e-26", f"{-sys.float_info.max:f}"]:
            with self.subTest(no_data):
                run = drain(f"ncols 2 nrows 1 NODATA_value {no_data} {no_data} 3")
                self.assertEqual(run.answer, (0, "cells raised: 0, outlets: 1, cells drained: 1\n"))

    def test_every_layer_has_just_the_gaps_that_the_header_defines(self):
        cells = ["-9999", "-9998", "-1", "0", "9999", "nan"]
        for declared in [None, *cells]:
            with self.subTest(declared):
                line = f"NODATA_value {declared}" if declared else ""
                run = drain(" ".join(["ncols 6 nrows 1", line, *cells]))
                self.assertEqual(run.status, 0)
                for layer in LAYERS:
                    self.assertEqual(run.layer(layer).gaps, [cell in ["nan", declared or "-9999"] for cell in cells])

    def test_a_tile_may_be_all_sea(self):
        for switch in [[], ["--around-gaps"]]:
            with self.subTest(switch):
                run = drain(drawn("..", ".."), *switch)
                self.assertEqual(run.answer, (0, "cells raised: 0, outlets: 0, cells drained: 0\n"))
                for layer in LAYERS:
                    self.assertEqual(run.layer(layer).gaps, [True] * 4)

    def test_a_huge_no_data_value_may_be_printed_to_fewer_digits(self):
        summary = (0, "cells raised: 0, outlets: 6, cells drained: 8\n")
        for middle in ["-3.402823e+38", "-3.403e+38", "-1e30", "-inf"]:
            with self.subTest(middle):
                run = drain(basin_with(middle, LOWEST_FLOAT))
                self.assertEqual(run.answer, summary)
                self.assertEqual(run.layer("filled").rows[1], "9 -3.40282347e+38 9")
                for layer in ["flows", "counts", "outlets"]:
                    self.assertEqual(run.layer(layer).rows[1].split()[1], "-1")

        self.assertEqual(drain(basin_with(LOWEST_FLOAT, "-3.402823e+38")).answer, summary)

    def test_a_cell_is_ground_unless_it_and_the_no_data_value_are_huge_and_of_one_sign(self):
        for middle, no_data in [("-9e29", LOWEST_FLOAT), ("-3.402823e+38", "-9999")]:
            with self.subTest(middle):
                run = drain(basin_with(middle, no_data))
                self.assertEqual(run.answer, (0, "cells raised: 1, outlets: 1, cells drained: 9\n"))
                self.assertEqual(run.layer("filled").rows[1], "9 5 9")

        run = drain(basin_with("3.402823e+38", LOWEST_FLOAT))
        self.assertEqual(run.answer, (0, "cells raised: 0, outlets: 6, cells drained: 9\n"))
        self.assertEqual(drain(basin_with("-inf", "-9999")), refusal("in.asc: an elevation is infinite"))

    def test_a_huge_cell_is_a_gap_to_the_switch_and_to_a_sink(self):
        bridge = f"NODATA_value {LOWEST_FLOAT} " + BRIDGE.replace("-9999", "-3.402823e+38")
        run = drain(bridge, "--around-gaps", "1,2:1,4")
        self.assertEqual(run.answer, (0, "cells raised: 0, outlets: 1, cells drained: 20\nculvert 1,2:1,4 drains 9\n"))
        self.assertEqual(run.layer("counts").rows[1], "1 6 9 -1 14 17 20")
        self.assertEqual(drain(bridge, "1,3"), refusal("in.asc: a sink is on a cell that has no data"))

    def test_a_no_data_value_beyond_a_float_is_written_as_the_largest(self):
        summary = (0, "cells raised: 0, outlets: 6, cells drained: 8\n")
        for no_data, written in [
            ("-1.7976931348623157e+308", "-3.40282347e+38"),
            ("-inf", "-3.40282347e+38"),
            ("1e39", "3.40282347e+38"),
            ("nan", "nan"),
        ]:
            with self.subTest(no_data):
                run = drain(basin_with(no_data, no_data))
                filled = run.layer("filled")
                self.assertEqual(run.answer, summary)
                self.assertEqual((filled.no_data, filled.rows[:2]), (written, ["9 9 9", f"9 {written} 9"]))
                self.assertEqual(drain(filled.text).answer, summary)

    def test_any_number_under_any_no_data_value_is_a_gap_or_ground_or_refused_by_the_rule(self):
        for no_data, cell in itertools.product(NUMBERS, repeat=2):
            with self.subTest(no_data=no_data, cell=cell):
                run = drain(f"ncols 3 nrows 1 NODATA_value {no_data} {cell} 7 {cell}")
                missing = is_gap(cell, no_data)
                if math.isinf(as_float(cell)) and not missing:
                    self.assertEqual(run, refusal("in.asc: an elevation is infinite"))
                    continue

                self.assertRegex(run.printed, f"cells drained: {1 if missing else 3}\n$")
                for layer in LAYERS:
                    self.assertEqual(run.layer(layer).gaps, [missing, False, missing])

    def test_a_filled_layer_holds_no_infinity_and_drains_again_with_the_same_gaps(self):
        for no_data in NUMBERS:
            # The middle row has every number that's accepted under this header, so the low ones are raised.
            row = [cell for cell in NUMBERS if is_gap(cell, no_data) or math.isfinite(as_float(cell))]
            wall = ["8"] * len(row)
            cells = wall + row + wall
            text = f"ncols {len(row)} nrows 3 NODATA_value {no_data} " + " ".join(cells)
            with self.subTest(no_data):
                run = drain(text, "--around-gaps")
                self.assertEqual(run.status, 0)
                filled = run.layer("filled")
                numbers = [*filled.fields.values(), *filled.cells]
                self.assertEqual([number for number in numbers if math.isinf(as_float(number))], [])

                again = drain("\n".join(filled.lines), "--around-gaps")
                self.assertEqual((again.status, again.layer("filled").text), (0, filled.text))
                for layer in LAYERS:
                    self.assertEqual(again.layer(layer).gaps, [is_gap(cell, no_data) for cell in cells])


class LineEnds(unittest.TestCase):
    def test_rows_may_be_wrapped(self):
        for lengths in [[4, 4, 4], [6, 6], [12], [1] * 12]:
            with self.subTest(lengths):
                run = drain(wrapped(4, 3, HOLLOW, lengths))
                self.assertEqual(run.answer, (0, "cells raised: 1, outlets: 1, cells drained: 12\n"))

        self.assertEqual(drain(wrapped(1, 3, "123", [3])).status, 0)

    def test_swapped_sides_are_refused(self):
        for text in [
            wrapped(3, 4, HOLLOW, [4, 4, 4]),
            wrapped(3, 4, HOLLOW, [4, 4, 4], "\r\n"),
            wrapped(3, 4, HOLLOW, [4, 0, 4, 4]),
            wrapped(3, 4, HOLLOW, [4, 4, 4]).rstrip(),
            wrapped(4, 3, HOLLOW, [3, 3, 3, 3]),
        ]:
            with self.subTest(text):
                self.assertEqual(drain(text), SWAPPED)

    def test_no_layout_matters_but_the_swapped_one(self):
        draw = random.Random(1)
        for ncols, nrows in [(1, 1), (1, 4), (4, 1), (2, 2), (2, 3), (3, 2), (2, 4), (4, 2), (3, 3)]:
            words = draw.choices(["1", "25", "3.5", "-9999", "nan"], k=ncols * nrows)
            plain = drain(wrapped(ncols, nrows, words, [len(words)]))
            self.assertEqual(plain.status, 0)
            for lengths in layouts(len(words)):
                with self.subTest(ncols=ncols, nrows=nrows, lengths=lengths):
                    is_swapped = lengths == [nrows] * ncols and ncols != nrows and min(ncols, nrows) > 1
                    self.assertEqual(drain(wrapped(ncols, nrows, words, lengths)), SWAPPED if is_swapped else plain)

    def test_no_spacing_hides_swapped_sides_or_suggests_them(self):
        plain = drain(wrapped(4, 3, HOLLOW, [4, 4, 4]))
        for after_header, space, line_end in itertools.product(
            ["\n", " "], [" ", " \t "], ["\n", "\r\n", "\r", " \n", "\n ", "\n\n", "\t\r\n \r\n\t"]
        ):
            rows = after_header + line_end.join(space.join(row) for row in ["9999", "9143", "9999"]) + line_end
            with self.subTest(rows):
                self.assertEqual(drain("ncols 3 nrows 4" + rows), SWAPPED)
                self.assertEqual(drain("ncols 4 nrows 3" + rows), plain)


class Refusals(unittest.TestCase):
    def test_bad_input_is_refused(self):
        for text, sinks, complaint in [
            ("", [], "in.asc: the header needs ncols and nrows"),
            ("ncols 2 nrows 1 1", [], "in.asc: too few elevations"),
            ("ncols 2 nrows 1 1." + "0" * 70, [], "in.asc: too few elevations"),
            ("ncols 2 nrows 1 1." + "0" * 600, [], "in.asc: a word is too long"),
            ("ncols 2 nrows 1 1234 12\0\0", [], "in.asc: a zero byte isn't text"),
            ("ncols 2 nrows 1 1234 \0\0\0\0", [], "in.asc: a zero byte isn't text"),
            ("ncols 2 nrows", [], "in.asc: a header line has no number"),
            ("ncols two", [], "in.asc: a header line has no number"),
            ("ncols 2 nrows 1 1 2 3", [], "in.asc: too many elevations"),
            (wrapped(3, 4, HOLLOW, [4, 4, 3]), [], "in.asc: too few elevations"),
            (wrapped(3, 4, HOLLOW * 2, [4, 4, 4, 4]), [], "in.asc: too many elevations"),
            ("ncols 2 nrows 1 1 2m", [], "2m: not an elevation"),
            ("ncols 2 nrows 1 1 inf", [], "in.asc: an elevation is infinite"),
            ("ncols 70000 nrows 70000", [], "in.asc: too many cells"),
            (VALLEY, ["2"], "2: a sink is written as ROW,COLUMN"),
            (VALLEY, ["0,8"], "0,8: that sink is outside the grid"),
            (VALLEY, ["0,7"], "in.asc: a sink is on a cell that has no data"),
        ]:
            with self.subTest(complaint):
                self.assertEqual(drain(text, *sinks), refusal(complaint))

    def test_a_bad_culvert_is_quoted(self):
        malformed = "a culvert is written as ROW,COLUMN:ROW,COLUMN"
        outside = "a culvert has an end outside the grid"
        for culvert, complaint in [
            *[(text, malformed) for text in ["1,2:", ":1,4", ":", "1:1,4", "1,2:1", "1,2:1,4:1,5", "1,2:1,4x"]],
            *[(text, outside) for text in ["1,2:0,7", "3,0:1,2", "1,2:2,-1", "1,2:4294967297,4", "1,3:0,7"]],
            ("1,2:1,3", "a culvert has an end on a cell that has no data"),
            ("1,2:1,2", "a culvert has both ends in one cell"),
            ("1,1:1,5", "a culvert gives its inlet a second exit"),
        ]:
            with self.subTest(culvert):
                run = drain(BRIDGE, "0,0", "1,1:1,4", "0,1", culvert, "2,2:9,9")
                self.assertEqual(run, refusal(f"{culvert}: {complaint}"))

    def test_swapped_sides_are_blamed_before_a_bad_argument(self):
        self.assertEqual(drain(wrapped(3, 4, HOLLOW, [4, 4, 4]), "junk", "50,50"), SWAPPED)

    def test_a_sink_that_is_malformed_or_outside_is_blamed_before_an_earlier_refused_culvert(self):
        for sink, complaint in [("9,9", "that sink is outside the grid"), ("1,x", "a sink is written as ROW,COLUMN")]:
            with self.subTest(sink):
                self.assertEqual(drain(ROAD, "1,2:1,2", sink), refusal(f"{sink}: {complaint}"))

    def test_a_bad_sink_is_blamed_before_a_refused_culvert(self):
        self.assertEqual(drain(BRIDGE, "1,2:0,7", "1,3"), refusal("in.asc: a sink is on a cell that has no data"))

    def test_a_failed_read_or_write_is_reported(self):
        full = "No space left on device"
        for command, complaint in [
            ('"$0" . a', ".: Is a directory"),
            ('"$0" in.asc b > /dev/full', f"standard output: {full}"),
            ('ln -s /dev/full c_outlets.asc; "$0" in.asc c', f"c_outlets.asc: {full}"),
        ]:
            with self.subTest(command), folder_with({"in.asc": VALLEY}) as folder:
                done = subprocess.run(["sh", "-c", command, PROGRAM], cwd=folder, capture_output=True, text=True)
                self.assertEqual((done.returncode, done.stderr), (1, f"drain_asc: {complaint}\n"))


unittest.main()
