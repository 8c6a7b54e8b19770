"""Runs the examples in README.md, and checks that they print what it says. caller.sh runs this."""

import re
import shutil
import subprocess
import sys
import tempfile
import textwrap
import unittest
from pathlib import Path

LIBRARY = Path(sys.argv.pop())
README = Path("README.md").read_text()


def section(title):
    return README.split(f"# {title}\n")[1].split("\n##")[0]


def blocks(title):
    """Returns a section's indented blocks, which are commands and what they print."""
    return [textwrap.dedent(block) for block in re.findall(r"(?m)(?<=\n\n)(?:^    .*\n)+", section(title))]


BUILD_SMALL_CALLER = blocks("The small caller")[0].splitlines()[0]
EXAMPLE, CALL_IN_TRY = re.findall(r"(?s)```c\n(.*?)```", README)


class Readme(unittest.TestCase):
    def setUp(self):
        folder = tempfile.TemporaryDirectory()
        self.addCleanup(folder.cleanup)
        self.folder = Path(folder.name)
        shutil.copytree(LIBRARY, self.folder / "dist")
        shutil.copytree("hosts", self.folder / "hosts")

    def output_of(self, *commands):
        script = "\n".join(commands)
        return subprocess.check_output(["sh", "-ec", script], cwd=self.folder, text=True)

    def assert_runs_as_the_example_does(self, source):
        script, printed = blocks("Call it from C")
        release, build, run = script.splitlines()

        # The library that caller.sh built stands in for a release, which would run the gate again.
        self.assertEqual(release, "stet release --lib c drainage.stet -o dist")
        (self.folder / "example.c").write_text(source)
        self.assertEqual(self.output_of(build + " -Wall -Wextra -Werror", run), printed)

    def test_the_c_example_runs_as_shown(self):
        self.assert_runs_as_the_example_does(EXAMPLE)

    def test_the_call_inside_try_can_take_the_place_of_the_examples(self):
        [call] = re.findall(r"(?s)  drainage_NothingOrProblem result = .*?;\n", EXAMPLE)
        self.assert_runs_as_the_example_does(EXAMPLE.replace(call, CALL_IN_TRY))

    def test_the_small_caller_runs_as_shown(self):
        script, printed = blocks("The small caller")
        self.assertEqual(self.output_of(script), printed)
        self.assertCountEqual(
            [path.name for path in self.folder.glob("dist/*.asc")],
            re.findall(r"valley_\w+\.asc", section("The small caller")),
        )

    def test_the_culvert_runs_as_shown(self):
        command, printed, short_command, short_printed = blocks("Add a culvert")
        self.assertEqual(self.output_of(BUILD_SMALL_CALLER, command), printed)
        self.assertEqual(self.output_of(short_command), short_printed)
        self.assertRegex(self.output_of(command.rsplit(maxsplit=1)[0]), "^cells raised: 2,")

    def test_the_switch_runs_as_shown(self):
        command, printed = blocks("Go round gaps")
        mouth = "awk 'NR == 9 { print $5 }' dist/dropout_counts.asc"
        self.assertEqual(self.output_of(BUILD_SMALL_CALLER, command, mouth), printed + "17\n")
        self.assertRegex(self.output_of(command.rsplit(maxsplit=1)[0], mouth), "\n11\n$")


unittest.main()
