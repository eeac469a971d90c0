"""Runs the built program, $PROGRAM, for the scripts in this folder."""
import json
import os
import re
import subprocess
import time
from typing import NamedTuple


class Run(NamedTuple):
    exit_code: int
    output: str
    error: str
    seconds: float

    def lines(self):
        """Returns what was printed. The run has to have succeeded."""
        assert self.exit_code == 0, self.error
        return self.output.splitlines()

    def tests(self):
        """Returns the plan's tests. The run has to have succeeded."""
        assert self.exit_code == 0, self.error
        return json.loads(self.output)["tests"]


def run(request, *options, timeout=None):
    """In a request, text such as "#1e400" stands for that number, which Python can't write."""
    written = re.sub('"#([^"]*)"', r"\1", json.dumps(request))
    command = [os.environ["PROGRAM"], *options]
    began = time.monotonic()
    done = subprocess.run(command, input=written, capture_output=True, text=True, timeout=timeout)
    return Run(done.returncode, done.stdout, done.stderr, time.monotonic() - began)


def readers_in(test):
    return [reader for group in test["groups"] for reader in group["readers"]]
