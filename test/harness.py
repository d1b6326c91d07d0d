"""Helpers for the scripts that run the built program, $PROGRAM, in an empty folder."""
import contextlib
import os
import re
import shlex
import signal
import subprocess
import time
from pathlib import Path

PROGRAM = os.path.abspath(os.environ["PROGRAM"])
os.environ["GATE"] = PROGRAM  # For the shell commands that the tests run under it.
PATIENCE = 60
DATA = Path("shared/current/data")
ANY = "join shared --name any --reads 1-999 --writes 1-999"
JOIN = "join shared --name old --reads 1 --writes 1"
started = []


def words(arguments, shell):
    return [PROGRAM, *shlex.split(arguments), *(["--", "sh", "-ec", shell] if shell else [])]


def gate(arguments, shell=None, code=0, **options):
    """Runs the gate to its end, checks its exit code, and returns the result."""
    result = subprocess.run(
        words(arguments, shell), capture_output=True, text=True, timeout=PATIENCE, **options
    )
    assert result.returncode == code, result
    return result


def start(arguments, shell=None, **options):
    process = subprocess.Popen(words(arguments, shell), start_new_session=True, **options)
    started.append(process)
    return process


def until(condition):
    deadline = time.monotonic() + PATIENCE
    while not condition():
        assert time.monotonic() < deadline, "it never happened"
        time.sleep(0.01)


def until_exists(path):
    until(Path(path).exists)


def hold(name):
    """Shell that makes the file NAME, and then waits for up to a minute for release(NAME)."""
    path = shlex.quote(os.path.abspath(name))
    return f"touch {path}; for _ in $(seq 3000); do [ -e {path} ] || break; sleep 0.02; done"


def release(name):
    os.remove(name)


def add_step(to, shell, folder="steps"):
    path = Path(f"{folder}/{to - 1}-to-{to}")
    path.parent.mkdir(exist_ok=True)
    path.write_text(f"#!/bin/sh -e\n{shell}\n")
    path.chmod(0o755)


def said(arguments, code=0):
    """The lines that the gate prints, without process IDs or status's participants."""
    result = gate(arguments, code=code)
    lines = re.sub(r" \(pid \d+\)", "", result.stdout + result.stderr).splitlines()
    return [line for line in lines if not line.startswith("participant: ")]


def write(shell, code=0):
    """Runs this shell in the data, in a write turn."""
    gate(f"{ANY} -- {PROGRAM} write shared", f'cd "$FORMATGATE_DATA"; {shell}', code)


def log(folder=DATA):
    return Path(folder, "log").read_text().split()


@contextlib.contextmanager
def beside(options):
    """Keeps a participant with these options alive meanwhile."""
    member = start(f"join shared {options}", hold("up"))
    until_exists("up")
    yield
    release("up")
    member.wait(PATIENCE)


def run_tests(names):
    """Runs each test_ function in a folder of its own, with shared/ at format 1."""
    top = os.getcwd()
    for name, test in list(names.items()):
        if not name.startswith("test_"):
            continue
        os.mkdir(f"{top}/{name}")
        os.chdir(f"{top}/{name}")
        try:
            gate("init shared --format 1")
            test()
            print("ok", name)
        finally:
            while started:
                process = started.pop()
                if process.poll() is None:
                    os.killpg(process.pid, signal.SIGKILL)
                    process.wait()
