"""Starts the built program, $PROGRAM, for the scripts in this folder."""

import json
import os
import pathlib
import subprocess


def write_plan(plan):
    pathlib.Path("plan.json").write_text(json.dumps(plan))


def start(*options):
    """Starts it on the plan that was last written."""
    command = [os.environ["PROGRAM"], *options, "plan.json"]
    return subprocess.Popen(command, stdout=subprocess.PIPE, stderr=subprocess.PIPE, text=True)


def run(plan, *options, exit_code=0, timeout=None):
    """Runs it to its end, and returns its standard output and error. Fails on any other exit code."""
    write_plan(plan)
    with start(*options) as process:
        try:
            stdout, stderr = process.communicate(timeout=timeout)
        finally:
            process.kill()

    if process.returncode != exit_code:
        raise AssertionError(f"the exit code is {process.returncode}, and not {exit_code}:\n{stderr}")
    return stdout, stderr


def save(plan, *options, exit_code=0, timeout=None):
    """Runs it with `--out out`, which prints no table, and returns its standard error."""
    stdout, stderr = run(plan, "--out", "out", *options, exit_code=exit_code, timeout=timeout)
    if stdout:
        raise AssertionError(f"it printed:\n{stdout}")
    return stderr
