#!/usr/bin/env python3
"""Turns between real processes."""
import os
import pty
import signal
import subprocess
from pathlib import Path

from harness import (
    ANY, DATA, JOIN, PATIENCE, PROGRAM, gate, hold, release, run_tests, said, start, until, until_exists, words
)

WRITE = f"{JOIN} -- {PROGRAM} write shared"
COUNT = DATA / "count"


def test_a_transaction_is_told_the_format_and_the_full_path_of_the_data():
    result = gate(f"{JOIN} -- {PROGRAM} read shared", 'echo "$FORMATGATE_FORMAT $FORMATGATE_DATA"; exit 7', code=7)
    assert result.stdout == f"1 {DATA.resolve()}\n"


def test_a_late_reader_is_told_of_the_reader_and_the_writer_ahead_of_it():
    reader = start(f"join shared --name reader --reads 1 -- {PROGRAM} read shared", hold("up"))
    until_exists("up")
    gate(ANY, "$GATE read shared --wait 0s -- true")
    writer = start(f"{WRITE} -- true")
    until(lambda: len(said("status shared")) == 3)
    assert said("status shared") == ["format 1", "turn: reader is reading", "turn: old is waiting to start writing"]
    assert said(f"{ANY} -- {PROGRAM} read shared --wait 0s -- echo ran", 121) == [
        "formatgate: no turn after 0s: reader is reading, old is waiting to start writing"
    ]
    release("up")
    assert reader.wait(PATIENCE) == writer.wait(PATIENCE) == 0


def test_writers_lose_nothing_and_readers_see_no_half_write():
    COUNT.write_text("0\n")
    Path("add").write_text('cd "$FORMATGATE_DATA"; n=$(cat count); : > count; echo $((n + 1)) > count')
    turns = '$GATE write shared -- sh -e add; $GATE read shared -- grep -q . shared/current/data/count'
    members = [start(JOIN, f"for _ in $(seq 20); do {turns}; done") for _ in range(8)]
    assert [member.wait(PATIENCE) for member in members] == [0] * 8
    assert COUNT.read_text() == "160\n"


def test_nothing_that_a_command_started_outlives_its_turn():
    result = gate(WRITE, "setsid sh -c 'echo $$ > pid; exec sleep 60' &", code=122)
    assert "left processes running" in result.stderr
    assert not Path("/proc", Path("pid").read_text().strip()).exists()
    gate(WRITE, "sleep 60 & exit 7", code=7)


def test_a_killed_gate_takes_its_transaction_with_it_before_the_next_begins():
    # This process has left the group and closed the lock, as one from Python's subprocess would.
    member = start(WRITE, "setsid bash -c 'exec 10>&-; echo $$ > pid; touch up; sleep 60' & wait")
    until_exists("up")
    member.kill()
    gate(WRITE, '[ ! -e /proc/$(cat pid) ]')


def test_a_signal_lets_a_transaction_finish_inside_its_turn():
    member = start(WRITE, f"trap '{hold('closing')}; exit 3' TERM; {hold('up')}")
    until_exists("up")
    member.send_signal(signal.SIGTERM)
    until_exists("closing")
    assert "is writing" in gate(f"{WRITE} --wait 50ms -- true", code=121).stderr
    release("closing")
    assert member.wait(PATIENCE) == 3


def test_a_transaction_that_asks_the_terminal_gives_up_its_turn():
    pid, terminal = pty.fork()
    if pid == 0:
        os.execv(PROGRAM, words(WRITE, "read answer"))
    assert os.waitstatus_to_exitcode(os.waitpid(pid, 0)[1]) == 122
    assert b"terminal" in os.read(terminal, 1000)
    until(lambda: gate("status shared").stdout == "format 1\n")


def test_the_ways_around_the_limits_in_the_readme_work():
    gate("init other --format 1")
    inner = 'FORMATGATE_PARTICIPANT=$first $GATE write shared -- true; $GATE write other -- true'
    join_other = "$GATE join other --name both --reads 1 --writes 1"
    gate(JOIN, f"export first=$FORMATGATE_PARTICIPANT; {join_other} -- sh -ec '{inner}'")

    Path("passed").write_text("hello")
    script = f"exec 3< passed; $GATE {JOIN} -- bash -c 'exec cat /dev/fd/3 3<&11' 11<&3"
    assert subprocess.check_output(["bash", "-ec", script], timeout=PATIENCE) == b"hello"

    COUNT.write_bytes(b"1" * 1_000_000)
    gate(JOIN, f"$GATE read shared -- cat {COUNT} > saved; $GATE write shared -- tee -a {COUNT} < saved")
    assert COUNT.stat().st_size == 2_000_000


run_tests(globals())
