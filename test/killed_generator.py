#!/usr/bin/env python3
"""Kills the Python process below the built program, $PROGRAM, as a lack of memory might."""

import os
import pathlib
import signal
import subprocess
import sys
import time
import unittest

sys.dont_write_bytecode = True
from program import start, write_plan


def busy_generator(pid):
    """The last process down from this one, once it has had a second to get to work."""
    for _ in range(600):
        time.sleep(0.1)
        table = subprocess.check_output(["ps", "-A", "-o", "ppid=,pid=,time="], text=True)
        child_of = {int(parent): (int(child), used) for parent, child, used in map(str.split, table.splitlines())}
        last, used = pid, ""
        while last in child_of:
            last, used = child_of[last]
        if used.split(".")[0].strip("0:"):
            return last

    raise TimeoutError("the generator didn't start")


class KilledGeneratorTest(unittest.TestCase):
    def check_fails_cleanly(self, signal_number, *options):
        settings = {f"s{at}": ["on", "off"] for at in range(400)}
        write_plan({"settings": settings})
        before = {path: path.is_file() and path.read_bytes() for path in pathlib.Path().rglob("*")}

        run = start(*options)
        self.addCleanup(run.kill)
        os.kill(busy_generator(run.pid), signal_number)
        stdout, stderr = run.communicate(timeout=60)

        self.assertEqual((run.returncode, stdout), (3, ""), stderr)
        # Stet's runtime logs the crash first, and a program can't turn that off.
        message = "fewer-cases: the old generator failed: it stopped before it answered"
        self.assertEqual(stderr.splitlines()[-1], message)
        after = {path: path.is_file() and path.read_bytes() for path in pathlib.Path().rglob("*")}
        self.assertEqual(after, before)

    def test_a_killed_generator_is_reported(self):
        self.check_fails_cleanly(signal.SIGKILL, "--out", "out")

    def test_however_it_dies_no_suite_is_printed_or_replaced(self):
        os.mkdir("saved")
        pathlib.Path("saved/suite.csv").write_text("case,s0\n1,on\n")
        for signal_number in [signal.SIGKILL, signal.SIGSEGV, signal.SIGABRT]:
            for options in [[], ["--out", "saved"], ["--keep", "saved/suite.csv", "--out", "saved"]]:
                with self.subTest(signal=signal_number.name, options=options):
                    self.check_fails_cleanly(signal_number, *options)


unittest.main()
