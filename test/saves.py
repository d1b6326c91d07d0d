#!/usr/bin/env python3
"""Rollbacks that save, with real kills and a real disk."""
import os
import random
import re
import time
from pathlib import Path
from subprocess import DEVNULL

from harness import ANY, DATA, PATIENCE, add_step, beside, gate, log, run_tests, said, start, until_exists, write


def back(options, code=0):
    """What a rollback says, without the reason that it can't save."""
    lines = said(f"rollback shared {options}", code)
    return [re.sub(r"^(failed: can't save to [^:]*): .+", r"\1", line) for line in lines]


def write_before_and_after_a_step():
    add_step(2, "echo two >> log")
    add_step(3, "echo three >> log")
    write("echo milk >> log")
    gate("upgrade shared --to 2 --steps steps")
    write("echo eggs >> log")


def save_once_and_go_on_to(format):
    """Leaves a save in out/, and the folder at this format, with no write since format 1."""
    write_before_and_after_a_step()
    gate("rollback shared --to 1 --save-to out")
    gate("resume shared")
    gate(f"upgrade shared --to {format} --steps steps")


def test_a_save_lets_a_rollback_go_back_past_a_write():
    write_before_and_after_a_step()
    assert back("--to 1", 120) == ["stayed at format 2", "failed: written since format 1 was kept"]
    assert back("--to 1 --save-to out") == ["rolled back from format 2 to 1", "saved format 2 to out", "at format 1"]
    assert os.listdir("out") == ["log"] and log("out") == ["milk", "two", "eggs"] and log() == ["milk"]
    assert said("status shared") == ["format 1", "held by a rollback"]


def test_a_save_has_the_folders_links_modes_and_times_that_were_written():
    save_once_and_go_on_to(3)
    write("mkdir sub empty; echo tea > sub/.list; chmod 640 sub/.list; touch -d @1000000000 sub/.list; ln -s sub/.list latest")
    os.mkdir("saves")
    assert back("--to 2 --save-to ./saves/monday") == [
        "rolled back from format 3 to 2", "saved format 3 to ./saves/monday", "at format 2"
    ]
    assert sorted(os.listdir("saves/monday")) == ["empty", "latest", "log", "sub"] and os.listdir(DATA) == ["log"]
    latest = Path("saves/monday/latest")
    assert os.readlink(latest) == "sub/.list" and latest.read_text() == "tea\n"
    assert latest.stat().st_mode & 0o7777 == 0o640 and latest.stat().st_mtime == 1_000_000_000


def test_a_write_that_has_been_saved_no_longer_counts():
    save_once_and_go_on_to(3)
    write("echo tea >> log")
    assert said("status shared") == ["format 3", "kept: format 1 (written since)", "kept: format 2 (written since)"]
    gate("rollback shared --to 2 --save-to again")
    assert said("status shared") == ["format 2", "held by a rollback", "kept: format 1"]


def test_a_rollback_that_cannot_save_stays_and_changes_nothing():
    save_once_and_go_on_to(2)
    write("echo jam >> log")
    os.mkdir("vacant")
    for path, option in [("out", ""), ("vacant", ""), ("nowhere/out", "--discard-writes"), (DATA / "out", ""), ("x" * 256, "")]:
        assert back(f"--to 1 --save-to {path} {option}", 125) == ["stayed at format 2", f"failed: can't save to {path}"]
    assert log("out") == ["milk", "two", "eggs"] and log() == ["milk", "two", "jam"]
    assert sorted(os.listdir()) == ["out", "shared", "steps", "vacant"] and os.listdir("vacant") == []
    assert said("status shared") == ["format 2", "kept: format 1 (written since)"]


def test_a_rollback_that_is_refused_or_has_nothing_to_do_ignores_where_it_was_to_save():
    save_once_and_go_on_to(2)
    write("echo jam >> log")
    with beside("--name new --reads 2-3 --writes 2-3"):
        assert back("--to 0 --save-to out", 127) == ["stayed at format 2", "failed: format 0 isn't kept"]
        for path in ["out", "fresh"]:
            assert back(f"--to 1 --save-to {path}", 120) == ["stayed at format 2", "blocked: new reads 2-3 and writes 2-3"]
            assert back(f"--to 2 --save-to {path}") == ["at format 2"]
    assert sorted(os.listdir()) == ["out", "shared", "steps"]
    assert said("status shared") == ["format 2", "kept: format 1 (written since)"]


def test_the_report_names_who_is_read_only_whether_the_save_is_made_or_not():
    save_once_and_go_on_to(2)
    write("echo jam >> log")
    read_only = "read-only: viewer reads 1-9 and writes 3"
    with beside("--name viewer --reads 1-9 --writes 3"):
        assert back("--to 1 --save-to out", 125) == ["stayed at format 2", "failed: can't save to out", read_only]
        assert back("--to 1 --discard-writes --save-to both") == [
            "rolled back from format 2 to 1", "saved format 2 to both", "at format 1", read_only
        ]
        assert log("both") == ["milk", "two", "jam"] and log() == ["milk"]


def test_data_that_was_never_written_is_saved_too_and_the_folder_is_held():
    save_once_and_go_on_to(3)
    assert back("--to 1 --save-to unwritten") == [
        "rolled back from format 3 to 1", "saved format 3 to unwritten", "at format 1"
    ]
    assert log("unwritten") == ["milk", "two", "three"] and log() == ["milk"]
    assert said("upgrade shared --to 2 --steps steps", 120) == [
        "stopped at format 1, short of 2", "failed: held by a rollback"
    ]
    assert said("status shared") == ["format 1", "held by a rollback"]


def test_a_save_does_not_cover_a_write_to_a_format_that_is_jumped():
    add_step(2, "echo two >> log")
    add_step(3, "echo three > log")
    write("echo milk >> log")
    gate("upgrade shared --to 2 --steps steps")
    write("echo precious >> log")
    gate("upgrade shared --to 3 --steps steps")
    write("echo late >> log")
    os.mkdir("taken")
    for path in ["out", "taken"]:
        assert said(f"rollback shared --to 1 --save-to {path}", 120) == [
            "stayed at format 3", "failed: written since format 1 was kept"
        ]
    assert sorted(os.listdir()) == ["shared", "steps", "taken"]
    assert said("status shared") == ["format 3", "kept: format 1 (written since)", "kept: format 2 (written since)"]

    def save(current, to, path, option=""):
        assert said(f"rollback shared --to {to} --save-to {path} {option}") == [
            f"rolled back from format {current} to {to}", f"saved format {current} to {path}", f"at format {to}"
        ]
        return log(path)

    assert save(3, 2, "third") == ["three", "late"]
    assert save(2, 1, "second") == ["milk", "two", "precious"] and log() == ["milk"]

    gate("resume shared")
    gate("upgrade shared --to 2 --steps steps")
    write("echo eggs >> log")
    gate("upgrade shared --to 3 --steps steps")
    assert save(3, 1, "both", "--discard-writes") == ["three"]

    gate("resume shared")
    write("echo tea >> log")
    gate("upgrade shared --to 3 --steps steps")
    write("echo jam >> log")
    assert save(3, 1, "last") == ["three", "jam"] and log() == ["milk", "tea"]


def test_no_note_is_missed_as_saves_die_beside_a_busy_writer():
    add_step(2, "true")
    for n in range(100):
        (DATA / f"file-{n}").write_text("x")
    Path("note").write_text('echo "$1" >> "$FORMATGATE_DATA/log"; echo "$1" >> written')
    writer = start(ANY, "for n in $(seq 100000); do [ ! -e stop ] || break; $GATE write shared -- sh -e note $n; done")
    until_exists("written")

    dice = random.Random(1)
    took = 0.1
    for n in range(10):
        gate("resume shared")
        gate("upgrade shared --to 2 --steps steps")
        doomed = start(f"rollback shared --to 1 --save-to saved-early-{n}", stdout=DEVNULL)
        time.sleep(dice.uniform(0, took))
        doomed.kill()
        doomed.wait(PATIENCE)
        began = time.monotonic()
        if "saved format 2" in gate(f"rollback shared --to 1 --save-to saved-{n}").stdout:
            took = time.monotonic() - began
    Path("stop").touch()
    assert writer.wait(PATIENCE) == 0

    saves = list(Path().glob("saved-*"))
    assert len(saves) >= 10 and all(len(os.listdir(path)) == 101 for path in saves)
    found = {note for path in [DATA, *saves] for note in log(path)}
    assert found == set(Path("written").read_text().split())


run_tests(globals())
