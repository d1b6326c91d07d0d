#!/usr/bin/env python3
"""The rollout in README.md, run just as it's written there."""
import contextlib
import os
import re
import signal
import subprocess
from pathlib import Path

from harness import PATIENCE, PROGRAM, run_tests

README = Path(__file__).resolve().parent.parent / "README.md"


def test_the_rollout_prints_what_is_shown():
    section = README.read_text().split("## Running a rollout")[1].split("\n## ")[0]
    blocks = re.findall(r"```sh\n(.*?)```\n```text\n(.*?)```", section, re.S)
    assert blocks and len(blocks) == section.count("```sh")

    for name in ["bin", "empty"]:
        os.mkdir(name)
    os.symlink(PROGRAM, "bin/formatgate")
    variables = {**os.environ, "PATH": f"{os.path.abspath('bin')}:{os.environ['PATH']}"}
    script = "echo ---\n".join(commands for commands, _ in blocks)
    with open("printed", "w") as printed:
        shell = subprocess.Popen(
            ["sh", "-c", script], cwd="empty", env=variables, stdout=printed, stderr=printed, start_new_session=True
        )
    try:
        shell.wait(PATIENCE)
    finally:
        with contextlib.suppress(ProcessLookupError):
            os.killpg(shell.pid, signal.SIGKILL)

    outputs = re.sub(r"pid \d+", "pid 4242", Path("printed").read_text()).split("---\n")
    assert outputs == [shown for _, shown in blocks], outputs


run_tests(globals())
