#!/usr/bin/env python3
"""Upgrades with real steps, real kills and a real disk."""
import fcntl
import os
import random
import signal
import sys
import time
from pathlib import Path
from subprocess import DEVNULL, PIPE

from harness import ANY, DATA, PATIENCE, add_step, gate, hold, log, release, run_tests, said, start, until, until_exists

UPGRADE = "upgrade shared --steps steps --to"


def test_a_step_runs_in_a_copy_and_its_output_stays_out_of_the_report():
    (DATA / "notes").write_text("old")
    live = os.path.abspath(DATA / "notes")
    add_step(2, f'[ . -ef "$FORMATGATE_DATA" ]; printf new > notes; echo $FORMATGATE_FORMAT; cat {live}')
    result = gate(f"{UPGRADE} 2")
    assert (result.stdout, result.stderr) == ("upgraded from format 1 to 2\nat format 2\n", "1\nold")
    assert (DATA / "notes").read_text() == "new"


def test_a_step_that_does_not_end_well_has_no_effect():
    removals = ["rm -r ../data", 'rm -r "${FORMATGATE_DATA%/data}"']
    for ending in ["exit 1", "kill -9 $$", "sleep 60 &", "sleep 60 > /dev/null &", *removals]:
        add_step(2, f"touch made; {ending}")
        assert gate(f"{UPGRADE} 2", code=122).stdout.startswith("stopped at format 1, short of 2")
    os.chmod("steps/1-to-2", 0o644)
    gate(f"{UPGRADE} 2", code=122)
    assert os.listdir(DATA) == []
    assert sorted(os.listdir("shared")) == ["current", "participants", "turns"]


def test_a_result_that_no_later_upgrade_could_copy_is_a_failed_step():
    (DATA / "f").write_text("old")
    bind = f"""{sys.executable} -c 'import socket; socket.socket(socket.AF_UNIX).bind("odd")'"""
    for entry, shell in [
        ("data/latest", 'ln -s "$FORMATGATE_DATA/f" latest'),
        ("data/a/b/up", "mkdir -p a/b; ln -s ../../../../turns a/b/up"),
        ("data/odd", "mkfifo odd"),
        ("data/odd", bind),
        ("beside", "mkfifo ../beside"),
    ]:
        add_step(2, f"echo new > f; {shell}")
        stopped, cause = gate(f"{UPGRADE} 2", code=122).stdout.splitlines()
        assert stopped == "stopped at format 1, short of 2"
        assert cause.startswith(f"failed: the step {os.path.realpath('steps/1-to-2')} left {entry},"), cause
        assert os.listdir(DATA) == ["f"] and (DATA / "f").read_text() == "old"
        assert sorted(os.listdir("shared")) == ["current", "participants", "turns"]

    add_step(2, "mkdir a; ln -s f latest; ln -s ../f a/up; ln -s nowhere a/dangling; chmod 555 a")
    add_step(3, "true")
    gate(f"{UPGRADE} 3")
    assert (DATA / "latest").read_text() == (DATA / "a/up").read_text() == "old"
    (DATA / "a").chmod(0o755)


def test_a_newcomer_does_not_set_out_toward_a_step_that_it_cannot_run():
    newcomer = "join shared --name new --reads 3 --want 3 --steps steps -- true"
    add_step(2, "true")
    step = Path(os.path.realpath("steps"), "2-to-3")
    for make, remove in [
        (lambda: step.write_text("#!/bin/sh\n"), step.unlink),
        (step.mkdir, step.rmdir),
        (lambda: (os.mkfifo(step), step.chmod(0o755)), step.unlink),
        (lambda: step.symlink_to("."), step.unlink),
    ]:
        make()
        stopped, cause, _ = gate(newcomer, code=120).stderr.splitlines()
        assert stopped == "formatgate: stopped at format 1, short of 3"
        assert cause.startswith(f"formatgate: failed: the step {step} can't be run: "), cause
        remove()

    step.symlink_to("1-to-2")
    gate(newcomer)


def test_the_step_of_a_killed_newcomer_is_gone_before_the_next_one_runs():
    pid = os.path.abspath("pid")
    add_step(2, f"echo dead >> log; setsid sh -c 'echo $$ > {pid}; {hold('up')}' & wait")
    first = start(f"{UPGRADE} 2")
    until_exists("up")
    first.kill()
    add_step(2, f"[ ! -e /proc/$(cat {pid}) ]; echo 2 >> log")
    gate(f"{UPGRADE} 2")
    assert (DATA / "log").read_text() == "2\n"


def drafts():
    return list(Path("shared").glob("draft-*"))


def test_forget_clears_away_the_copy_of_a_killed_upgrade_and_nobody_elses_files():
    add_step(2, "echo two >> log")
    add_step(3, f"echo spoiled > log; {hold('up')}")
    gate(f"{UPGRADE} 2")
    upgrader = start(f"{UPGRADE} 3")
    until_exists("up")
    upgrader.kill()
    upgrader.wait()
    assert len(drafts()) == 1
    for name in ["draft-plan", "kept-1-old"]:
        os.mkdir(f"shared/{name}")

    assert said("forget shared --before 0") == [] and drafts() == [Path("shared/draft-plan")]
    assert said("forget shared --before 9") == ["forgot format 1"] and log() == ["two"]
    assert sorted(os.listdir("shared")) == ["current", "draft-plan", "kept-1-old", "participants", "turns"]


def interrupt(process, sign):
    """Returns the lines that the process printed, once the signal has ended it in good order."""
    process.send_signal(sign)
    assert process.wait(10) == 128 + sign
    assert not drafts()
    return process.stdout.read().splitlines()


def test_a_signal_ends_the_running_step_and_the_report_says_how_far_it_got():
    pid = os.path.abspath("pid")
    add_step(2, "echo 2 >> log")
    add_step(3, f"echo 3 >> log; trap '' TERM; setsid sh -c 'echo $$ > {pid}; {hold('up')}' & wait")
    add_step(4, "echo 4 >> log")
    made = ["upgraded from format 1 to 2"]
    for sign in [signal.SIGTERM, signal.SIGINT, signal.SIGHUP]:
        upgrader = start(f"{UPGRADE} 4", stdout=PIPE, text=True)
        until_exists("up")
        assert interrupt(upgrader, sign) == [
            *made, "stopped at format 2, short of 4", f"failed: ended by signal {sign:d}"
        ]
        assert not Path("/proc", Path(pid).read_text().strip()).exists()
        assert (DATA / "log").read_text() == "2\n"
        release("up")
        made = []


STOPPED = ["stopped at format 1, short of 2", "failed: ended by signal 15"]


def test_a_signal_ends_a_long_copy():
    with open(DATA / "holes", "wb") as holes:
        holes.truncate(200 << 30)
    add_step(2, hold("up"))  # In case the disk clones the file.
    upgrader = start(f"{UPGRADE} 2", stdout=PIPE, text=True)
    until(lambda: any((draft / "data/holes").exists() for draft in drafts()))
    assert interrupt(upgrader, signal.SIGTERM) == STOPPED
    (DATA / "holes").unlink()


def test_a_signal_ends_a_step_whose_output_nobody_reads():
    add_step(2, f"touch {os.path.abspath('up')}; yes")
    upgrader = start(f"{UPGRADE} 2", stdout=PIPE, stderr=PIPE, text=True)
    until_exists("up")
    time.sleep(0.5)
    assert interrupt(upgrader, signal.SIGTERM) == STOPPED


def test_each_step_takes_effect_once_as_newcomers_race_and_die_among_writers():
    last = 25
    for to in range(2, last + 1):
        add_step(to, f"printf 'step ' >> log; sleep 0.01; echo {to} >> log")
    Path("note").write_text('echo "write $FORMATGATE_FORMAT" >> "$FORMATGATE_DATA/log"')
    writers = [start(ANY, "for _ in $(seq 30); do $GATE write shared -- sh -e note; done") for _ in range(3)]

    dice = random.Random(1)
    for _ in range(30):
        newcomers = [start(f"{UPGRADE} {last}", stdout=DEVNULL) for _ in range(3)]
        for newcomer in newcomers:
            time.sleep(dice.uniform(0, 0.02))
            newcomer.kill()
    survivors = [start(f"{UPGRADE} {last}", stdout=DEVNULL) for _ in range(5)]
    assert [process.wait(PATIENCE) for process in survivors + writers] == [0] * 8

    lines = (DATA / "log").read_text().splitlines()
    current = 1
    for line in lines:
        current += line.startswith("step")
        assert line in (f"step {current}", f"write {current}"), lines
    assert current == last and len(lines) == last - 1 + 90
    kept = sorted(Path("shared").glob("kept-*"), key=lambda path: int(path.name.split("-")[1]))
    assert [(path / "format").read_text() for path in kept] == [f"{n}\n" for n in range(1, last)]
    assert set(os.listdir("shared")) == {"current", "participants", "turns", *(path.name for path in kept)}


def test_readers_who_always_overlap_do_not_keep_an_upgrade_out():
    add_step(2, "true")
    loop = "touch up; until [ -e done ]; do $GATE read shared -- sleep 0.2; done"
    readers = [start(ANY, f"sleep 0.{index}; {loop}") for index in range(4)]
    until_exists("up")
    time.sleep(0.5)
    gate(f"{UPGRADE} 2")
    Path("done").touch()
    assert [reader.wait(PATIENCE) for reader in readers] == [0] * 4


def test_a_wait_is_kept_while_the_roster_is_locked():
    add_step(2, "true")
    roster = os.open("shared/participants", os.O_RDONLY)
    fcntl.flock(roster, fcntl.LOCK_EX)
    began = time.monotonic()
    stopped, cause = gate(f"{UPGRADE} 2 --wait 1s", code=121).stdout.splitlines()
    assert 1 <= time.monotonic() - began <= 3
    assert stopped == "stopped at format 1, short of 2" and "the roster is locked" in cause
    os.close(roster)
    gate(f"{UPGRADE} 2 --wait 0s")


def test_readers_with_no_patience_do_not_give_up_on_each_other():
    loop = "for _ in $(seq 25); do $GATE read shared --wait 0s -- true; done"
    readers = [start(ANY, loop) for _ in range(8)]
    assert [reader.wait(PATIENCE) for reader in readers] == [0] * 8


def test_a_damaged_registration_stops_an_upgrade_only_while_it_is_alive():
    add_step(2, "true")
    member = start(ANY, hold("up"))
    until_exists("up")
    next(Path("shared/participants").iterdir()).write_text("{")
    stopped, cause = gate(f"{UPGRADE} 2", code=125).stdout.splitlines()
    assert stopped == "stopped at format 1, short of 2" and "damaged" in cause
    release("up")
    member.wait(PATIENCE)
    gate(f"{UPGRADE} 2")


def test_an_upgrade_with_a_strict_umask_leaves_a_ticket_that_other_users_can_open():
    add_step(2, "true")
    gate(f"{UPGRADE} 2", umask=0o077)
    tickets = [path for path in Path("shared/turns").iterdir() if path.name != "unwritten-2"]
    assert [ticket.stat().st_mode & 0o777 for ticket in tickets] == [0o644]


run_tests(globals())
