#!/usr/bin/env python3
"""Rollbacks with real steps, real kills and a real disk."""
import os
import random
import re
import time
from pathlib import Path
from subprocess import DEVNULL, check_call

from harness import ANY, DATA, PATIENCE, add_step, beside, gate, log, run_tests, said, start, write

BOTH_KEPT = ["format 3", "kept: format 1", "kept: format 2"]
BOTH_WRITTEN = ["format 3", "kept: format 1 (written since)", "kept: format 2 (written since)"]
HELD = ["stopped at format 2, short of 3", "failed: held by a rollback"]


def take_two_steps(steps="steps"):
    """Writes "one" at format 1, and goes on to 3. The second step in bad/ empties the log."""
    for folder, second in [("steps", "echo three >> log"), ("bad", ": > log")]:
        add_step(2, "echo two >> log", folder)
        add_step(3, second, folder)
    write("echo one >> log")
    assert said(f"upgrade shared --to 3 --steps {steps}") == [
        "upgraded from format 1 to 2", "upgraded from format 2 to 3", "at format 3"
    ]


def write_between_two_steps():
    """Leaves the folder at 3, on its second way up, with a write turn at 2 and none since."""
    take_two_steps()
    gate("rollback shared --to 1")
    gate("resume shared")
    gate("upgrade shared --to 2 --steps steps")
    write("true")
    gate("upgrade shared --to 3 --steps steps")


def undo_a_bad_step():
    take_two_steps("bad")
    write("echo late >> log")
    gate("rollback shared --to 2 --discard-writes")


def test_what_a_step_replaces_is_kept_and_a_read_turn_does_not_count_as_a_write():
    take_two_steps("bad")
    gate(ANY, "$GATE read shared -- true")
    assert said("status shared") == BOTH_KEPT and log() == []


def test_a_write_turn_counts_against_a_rollback_though_its_command_fails():
    take_two_steps("bad")
    write("echo late >> log; exit 1", code=1)
    assert said("status shared") == BOTH_WRITTEN
    assert said("rollback shared --to 2", 120) == ["stayed at format 3", "failed: written since format 2 was kept"]


def test_a_write_counts_only_against_the_formats_before_its_own():
    write_between_two_steps()
    assert said("status shared") == ["format 3", "kept: format 1 (written since)", "kept: format 2"]


def test_a_rollback_is_refused_first_for_a_format_that_is_not_kept_and_then_for_a_participant():
    take_two_steps("bad")
    with beside("--name new --reads 3 --writes 3"):
        write("echo late >> log; exit 1", code=1)
        assert said("rollback shared --to 0", 127) == ["stayed at format 3", "failed: format 0 isn't kept"]
        for option in ["", "--discard-writes"]:
            assert said(f"rollback shared --to 2 {option}", 120) == [
                "stayed at format 3", "blocked: new reads 3 and writes 3"
            ]
        assert said("status shared") == BOTH_WRITTEN and log() == ["late"]


def test_a_rollback_may_discard_writes_and_leave_a_participant_read_only():
    take_two_steps("bad")
    write("echo late >> log")
    mixed = "--name mixed --reads 1-3 --writes 3"
    with beside(mixed):
        assert said("rollback shared --to 2 --discard-writes") == [
            "rolled back from format 3 to 2", "at format 2", "read-only: mixed reads 1-3 and writes 3"
        ]
        gate(f"join shared {mixed}", "$GATE write shared -- true", code=120)
        assert said("status shared") == ["format 2", "held by a rollback", "kept: format 1"]
        assert log() == ["one", "two"]


def test_the_hold_stops_the_steps_of_an_upgrade_and_of_a_newcomer():
    undo_a_bad_step()
    assert said("upgrade shared --to 3 --steps steps", 120) == HELD
    assert said("join shared --name new --reads 2-3 --writes 2-3 --want 3 --steps bad -- echo ran") == [
        "ran", *(f"formatgate: {line}" for line in HELD)
    ]
    assert said("upgrade shared --to 2 --steps steps") == ["at format 2"]


def test_after_resume_a_mended_step_takes_the_place_of_a_bad_one():
    undo_a_bad_step()
    assert said("resume shared") == ["resumed at format 2"]
    assert said("upgrade shared --to 3 --steps steps") == ["upgraded from format 2 to 3", "at format 3"]
    assert said("status shared") == BOTH_KEPT and log() == ["one", "two", "three"]
    gate("rollback shared --to 1")  # The write that was discarded no longer counts.


def test_a_rollback_jumps_a_format_that_a_participant_cannot_read():
    take_two_steps()
    with beside("--name gap --reads 1,3 --writes 1,3"):
        assert said("rollback shared --to 1") == ["rolled back from format 3 to 1", "at format 1"]
        assert said("rollback shared --to 1") == ["at format 1"]
        assert said("rollback shared --to 3", 127) == ["stayed at format 1", "failed: format 3 isn't kept"]
        assert said("status shared") == ["format 1", "held by a rollback"] and log() == ["one"]


def test_after_resume_a_newcomer_still_looks_ahead():
    take_two_steps()
    gate("rollback shared --to 1")
    assert said("resume shared") == ["resumed at format 1"]
    os.chmod("steps/2-to-3", 0o644)
    stopped, cause, _ = said("join shared --name new --reads 3 --writes 3 --want 3 --steps steps -- echo ran", 120)
    assert stopped == "formatgate: stopped at format 1, short of 3"
    assert re.match("formatgate: failed: .*2-to-3", cause)


def test_a_forgotten_format_cannot_be_put_back_but_a_later_one_can():
    write_between_two_steps()
    assert said("forget shared --before 2") == ["forgot format 1"]
    assert said("forget shared --before 2") == []
    assert said("rollback shared --to 1 --discard-writes", 127) == [
        "stayed at format 3", "failed: format 1 isn't kept"
    ]
    assert said("rollback shared --to 2") == ["rolled back from format 3 to 2", "at format 2"]
    assert said("status shared") == ["format 2", "held by a rollback"] and log() == ["one", "two"]


def test_a_kept_format_that_has_lost_its_data_or_its_number_is_not_kept():
    add_step(2, "echo two >> log")
    write("echo milk >> log")
    for folder, part in [("shared", "data"), ("other", "format")]:
        gate(f"init {folder} --format 1")
        gate(f"upgrade {folder} --to 2 --steps steps")
        check_call(f"rm -r {folder}/kept-1-*/{part}", shell=True)
        assert said(f"status {folder}") == ["format 2"]
        for options in ["", "--discard-writes --save-to unused"]:
            assert said(f"rollback {folder} --to 1 {options}", 127) == ["stayed at format 2", "failed: format 1 isn't kept"]
        assert not Path("unused").exists() and log() == ["milk", "two"]
        assert said(f"forget {folder} --before 2") == ["forgot format 1"]
        assert sorted(os.listdir(folder)) == ["current", "participants", "turns"]


def check_write_is_safe(folder, notes):
    assert said(f"status {folder}") == ["format 2", "kept: format 1 (written since)"]
    assert said(f"rollback {folder} --to 1", 120) == ["stayed at format 2", "failed: written since format 1 was kept"]
    assert log(f"{folder}/current/data") == notes


def test_a_write_counts_after_a_backup_is_unpacked_over_the_folder():
    add_step(2, "echo two >> log")
    gate("upgrade shared --to 2 --steps steps")
    check_call("tar cf backup.tar shared".split())
    write("echo eggs >> log")
    check_call("tar xf backup.tar".split())
    write("echo milk >> log")
    check_write_is_safe("shared", ["two", "milk"])


def test_a_write_counts_in_a_mirror_that_was_copied_before_it_and_after():
    add_step(2, "echo two >> log")
    gate("upgrade shared --to 2 --steps steps")
    check_call("cp -a shared/. mirror".split())
    write("echo tea >> log")
    check_call("cp -a shared/. mirror".split())
    check_write_is_safe("mirror", ["two", "tea"])


def test_a_backup_that_is_made_and_restored_as_in_the_readme_has_its_own_record_of_writes():
    add_step(2, "echo two >> log")
    gate("upgrade shared --to 2 --steps steps")
    gate(ANY, "$GATE read shared -- tar cSf unwritten.tar shared")
    write("echo milk >> log")
    gate(ANY, "$GATE read shared -- tar cSf written.tar shared")

    check_call("mv shared first; tar xf unwritten.tar", shell=True)
    assert gate("status shared").stdout == "format 2\nkept: format 1\n" and log() == ["two"]
    check_call("mv shared second; tar xf written.tar", shell=True)
    check_write_is_safe("shared", ["two", "milk"])


def test_the_very_same_files_are_put_back():
    (DATA / "locked").mkdir()
    (DATA / "locked/notes").write_text("old")
    (DATA / "locked").chmod(0o555)
    (DATA / "latest").symlink_to("locked/notes")

    def identities():
        stats = {path: path.lstat() for path in [DATA, *DATA.rglob("*")]}
        return {path: (stat.st_ino, stat.st_mode, stat.st_ctime_ns) for path, stat in stats.items()}

    before = identities()
    add_step(2, "echo new > latest; rm latest; touch more")
    gate("upgrade shared --to 2 --steps steps")
    gate("rollback shared --to 1")
    assert identities() == before and (DATA / "latest").read_text() == "old"
    assert sorted(os.listdir("shared")) == ["current", "participants", "turns"]
    (DATA / "locked").chmod(0o755)


def test_no_write_is_lost_as_rollbacks_and_upgrades_race_and_die_among_writers():
    for to in range(2, 6):
        add_step(to, f"echo {to} >> log")
    Path("note").write_text('echo write >> "$FORMATGATE_DATA/log"')
    loop = "for _ in $(seq 10); do $GATE write shared -- sh -e note; sleep 0.3; done"
    writers = [start(ANY, loop) for _ in range(2)]

    dice = random.Random(1)
    for _ in range(100):
        lines = [
            "upgrade shared --to 5 --steps steps",
            f"rollback shared --to {dice.randint(1, 4)}",
            "resume shared",
            f"forget shared --before {dice.randint(0, 2)}",
        ]
        for process in [start(line, stdout=DEVNULL) for line in dice.sample(lines, 3)]:
            time.sleep(dice.uniform(0, 0.02))
            process.kill()
    assert [writer.wait(PATIENCE) for writer in writers] == [0, 0]

    gate("resume shared")
    gate("upgrade shared --to 5 --steps steps")
    assert log().count("write") == 20
    assert [line for line in log() if line != "write"] == ["2", "3", "4", "5"]
    for to in [4, 3, 2]:
        gate(f"rollback shared --to {to} --discard-writes")
        assert [line for line in log() if line != "write"] == ["2", "3", "4"][: to - 1]


def test_hundreds_of_formats_are_kept_undone_and_forgotten():
    for to in range(2, 201):
        add_step(to, f"echo {to} >> log")
    gate("upgrade shared --to 200 --steps steps")
    assert said("status shared") == ["format 200", *(f"kept: format {n}" for n in range(1, 200))]
    gate("rollback shared --to 120")
    assert log() == [str(n) for n in range(2, 121)]
    assert said("forget shared --before 999") == [f"forgot format {n}" for n in range(1, 120)]
    assert sorted(os.listdir("shared")) == ["current", "participants", "turns"]


run_tests(globals())
