#!/usr/bin/env python3
"""Participants as real processes: their arguments, streams, signals and locks."""
import contextlib
import os
import random
import re
import signal
import subprocess
from pathlib import Path

from harness import JOIN, PATIENCE, PROGRAM, add_step, gate, hold, release, run_tests, start, until, until_exists


def test_the_command_runs_as_it_would_from_a_shell():
    assert gate(JOIN, "cat; exit 7", code=7, input="hello").stdout == "hello"
    assert gate(f"{JOIN} -- printf '%s|' --help '' 'a b' --").stdout == "--help||a b|--|"
    gate(f"{JOIN} -- touch caf\udce9")
    assert b"caf\xe9" in os.listdir(b".")
    with open("extra", "w") as extra:
        os.dup2(extra.fileno(), 63)  # Where bash puts <(command).
        gate(JOIN, "echo hi > /dev/fd/63", pass_fds=[63])
    assert Path("extra").read_text() == "hi\n"
    gate(JOIN, "kill -9 $$", code=137)
    gate(f"{JOIN} -- ./missing", code=127)
    gate(f"{JOIN} -- ./extra", code=126)
    gate(JOIN, code=2)


def test_a_signal_reaches_the_participant_which_may_finish_in_its_own_time():
    member = start(JOIN, f"trap '{hold('closing')}; exit 3' TERM; {hold('up')}")
    until_exists("up")
    member.send_signal(signal.SIGTERM)
    until_exists("closing")
    assert f"old (pid {member.pid})" in gate("status shared").stdout
    release("closing")
    assert member.wait(PATIENCE) == 3
    assert gate("status shared").stdout == "format 1\n"


def test_a_participant_lives_on_in_what_it_started_when_the_gate_is_killed():
    member = start(JOIN, f"({hold('up')}) & wait")
    until_exists("up")
    member.kill()
    member.wait()
    assert f"old (left running by pid {member.pid})" in gate("status shared").stdout
    release("up")
    until(lambda: gate("status shared").stdout == "format 1\n")


def upgrade(folder, code=0):
    add_step(2, "true")
    return gate(f"upgrade {folder} --to 2 --steps steps", code=code).stdout


def test_a_program_that_joins_two_folders_and_goes_into_the_background_counts_on_both():
    gate("init other --format 1")
    turn = "FORMATGATE_PARTICIPANT=$first $GATE read shared -- true"
    Path("worker").write_text(f"{hold('up')}; {turn}; touch granted")
    inner = "$GATE join other --name old --reads 1 --writes 1 -- sh -c 'sh -e worker > /dev/null 2>&1 &'"
    gate(JOIN, f"export first=$FORMATGATE_PARTICIPANT; exec {inner}")
    until_exists("up")
    for folder in ["shared", "other"]:
        assert re.fullmatch(
            r"stopped at format 1, short of 2\nblocked: old \(left running by pid \d+\) reads 1 and writes 1\n",
            upgrade(folder, code=120),
        )

    release("up")
    until_exists("granted")
    for folder in ["shared", "other"]:
        until(lambda: gate(f"status {folder}").stdout == "format 1\n")
        upgrade(folder)


def test_a_program_that_joins_a_folder_again_still_counts_as_it_first_did():
    gate("init other --format 1")
    Path("worker").write_text(hold("up"))
    joins = [
        "join shared --name first --reads 1 --",
        "join other --name second --reads 1 --",
        "join shared --name third --reads 1-2 --writes 1-2",
    ]
    gate(f" {PROGRAM} ".join(joins), "sh worker > /dev/null 2>&1 &")
    until_exists("up")
    for folder, name in [("shared", "first"), ("other", "second")]:
        who = rf"{name} \(left running by pid \d+\) reads 1 and writes none"
        assert re.fullmatch(f"stopped at format 1, short of 2\nblocked: {who}\nread-only: {who}\n", upgrade(folder, code=120))
    release("up")
    until(lambda: gate("status shared").stdout == "format 1\n")


def on_rosters(pattern):
    return {folder: set(re.findall(pattern, gate(f"status {folder}").stdout)) for folder in ["shared", "other"]}


def has_ended(pid):
    try:
        return ") Z " in Path(f"/proc/{pid}/stat").read_text()
    except (FileNotFoundError, ProcessLookupError):
        return True


# What may come after a join. None of them touches descriptor 10.
WRAPPERS = [
    "",
    "env -i",
    """sh -c '"$@" &' sh""",
    """sh -c 'exec "$@" 3<&- 4<&- 5<&- 6<&- 7<&- 8<&- 9<&-' sh""",
    """bash -c 'exec 11< /dev/null 12< .; exec "$@"' bash""",
]


def test_a_program_counts_on_all_that_it_has_joined_for_just_as_long_as_it_runs():
    gate("init other --format 1")
    Path("worker").write_text(hold("up"))
    dice = random.Random(1)
    for depth in [1, 2, 3, 4] * 10 + [100]:
        joins, joined = [], {"shared": set(), "other": set()}
        for n in range(depth):
            folder = dice.choice(list(joined))
            joined[folder].add(f"app-{n}")
            joins.append(f"join {folder} --name app-{n} --reads 1 -- {dice.choice(WRAPPERS)}")

        is_killed = dice.choice([True, False])
        line = f" {PROGRAM} ".join(joins) + f" sh -c 'sh worker & {'wait' if is_killed else 'exit'}'"
        outer = start(line)
        until_exists("up")
        gates = set.union(*on_rosters(r"\(pid (\d+)\)").values())
        for pid in gates if is_killed else []:
            with contextlib.suppress(ProcessLookupError):  # It may have died with its parent.
                os.kill(int(pid), signal.SIGKILL)
        outer.wait(PATIENCE)
        until(lambda: all(has_ended(pid) for pid in gates))

        assert on_rosters(r"app-\d+") == joined, line
        release("up")
        until(lambda: not any(on_rosters(r"app-\d+").values()))


def test_a_second_join_holds_the_first_lock_for_a_command_that_closes_its_own():
    Path("worker").write_text(f"exec 10<&-; {hold('up')}")
    gate(JOIN, f"$GATE {JOIN} -- bash worker > /dev/null 2>&1 &")
    until_exists("up")
    assert gate("status shared").stdout.count("participant: old") == 2
    release("up")
    until(lambda: gate("status shared").stdout == "format 1\n")


def test_descriptors_above_10_get_through_several_joins():
    Path("passed").write_text("hello")
    script = "cat <&11; [ /dev/fd/12 -ef /dev/null ]; [ /dev/fd/13 -ef . ]; [ ! -e /dev/fd/14 ]"
    joins = f"$GATE {JOIN} -- " * 3
    line = f"{joins} $GATE read shared -- bash -ec '{script}' 11< passed 12< /dev/null 13< ."
    assert subprocess.check_output(["bash", "-ec", line], timeout=PATIENCE) == b"hello"


def test_a_descriptor_10_of_the_callers_own_is_not_kept_open():
    Path("worker").write_text(hold("up"))
    join = f"exec $GATE {JOIN} -- sh -c 'sh worker > /dev/null 2>&1 &'"
    for opening in ["exec 10>&1", "exec 10> mine; flock 10"]:
        # This waits for the end of its output.
        subprocess.run(["bash", "-ec", f"{opening}; {join}"], stdout=subprocess.PIPE, timeout=PATIENCE / 2, check=True)
        until_exists("up")
        subprocess.run(["flock", "--nonblock", "mine", "true"], check=True)
        release("up")
        until(lambda: gate("status shared").stdout == "format 1\n")


def test_a_command_that_writes_to_descriptor_10_does_not_damage_its_lock():
    # That's the number which bash gives to the first `exec {log}> file`.
    script = "bash -c '! echo hello >&10'; $GATE status shared"
    assert "participant: old" in gate(JOIN, script).stdout
    assert "is writing" in gate(f"{JOIN} -- {PROGRAM} write shared", script).stdout


def test_the_dead_leave_no_pile_of_files():
    for _ in range(5):
        gate(f"{JOIN} -- true")
    assert len(os.listdir("shared/participants")) == 1


run_tests(globals())
