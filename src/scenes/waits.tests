// How long commands wait, for a quiet turn and for a roster that's locked.
import io
import server/scenarios {
  CommandResult, main_host, read_file, run_command, start_command, wait, write_file,
}
import ./sweeps { Retreat, Retreat, at_each_operation, during_rollback }
import ./helpers {
  any_release, folder_status, has_leftovers, in_turn, launch, lock_roster, locked_roster, names_in,
  new_names, save_to, saved_to, shown, start_member, stayed, untouched, upgrade_to, with_folder,
  with_two_steps_taken,
}

// Joins a participant, and returns the start of a command line that takes a turn on its behalf.
fn start_member_for_turns() -> Text {
  _ = start_member(any_release)
  "FORMATGATE_PARTICIPANT={names_in("shared/participants")[0]}"
}

const quiet_commands: List<Text> = [
  "rollback shared --to 2",
  "resume shared",
  "forget shared --before 3",
]

fn check_locked_roster_during(retreat: Retreat) {
  with_two_steps_taken(() => {
    (undoer, some(holder)) = during_rollback(retreat, (_, _) => lock_roster()) else return
    holder.signal(:kill)
    report = retreat.check_done_or_not()
    expect (undoer.exit_code() == 121 and undoer.stdout() == "{report}failed: {locked_roster}\n")
      or (undoer.exit_code() == 0 and undoer.stdout() == report and report == retreat.went_back)
  })
}

test "an upgrade that gets no quiet turn says who has it" with scenarios {
  with_folder(() => {
    _ = launch(in_turn("--name reader --reads 1-3 --writes 1", "read", "stay"))
    result = run_command(upgrade_to(3))
    expect result.exit_code == 121
    expect result.stdout.starts_with(
      "stopped at format 1, short of 3\nfailed: no turn after 30s: reader (pid "
    )
    expect shown() == "1: n"
  })
}

test "rollback, resume and forget wait for a quiet turn, and not inside one" with scenarios {
  with_two_steps_taken(() => {
    line = each(quiet_commands)
    inside = run_command(in_turn(any_release, "read", "formatgate {line}"))
    expect inside.exit_code == 120
    expect "{inside.stdout}{inside.stderr}".contains("a turn inside a turn")

    reader = launch(in_turn(any_release, "read", "stay"))
    (option, limit) = each(("", 30s), (" --wait 5s", 5s))
    late = run_command("{line}{option}")
    expect late.exit_code == 121
    expect "{late.stdout}{late.stderr}".contains("no turn after {limit}: any (pid ")
    expect folder_status() == untouched

    waiting = start_command(line)
    wait(10s)
    reader.signal(:term)
    expect waiting.wait_for_exit(1s) == 0
  })
}

test "a roster that's locked for a moment makes nobody give up" with scenarios {
  with_folder(() => {
    member = start_member_for_turns()
    holder = lock_roster()
    hasty =
      start_command(each("{member} write shared --wait 0s -- append", "{upgrade_to(3)} --wait 0s"))
    wait(500ms)
    holder.signal(:kill)
    expect hasty.wait_for_exit(1m) == 0
  })
}

test "without a limit, a locked roster is waited for" with scenarios {
  with_folder(() => {
    member = start_member_for_turns()
    holder = lock_roster()
    patient = start_command(
      each("{member} write shared -- append", "status shared", in_turn(any_release, "read", "show"))
    )
    wait(2m)
    holder.signal(:kill)
    expect patient.wait_for_exit(1m) == 0
  })
}

test "a turn or an upgrade gives up on a locked roster soon after its wait" with scenarios {
  with_folder(() => {
    member = start_member_for_turns()
    _ = lock_roster()
    limit = each(0s, 5s)
    turn = start_command("{member} {each("read", "write")} shared --wait {limit} -- exit-7")
    upgrader = start_command("{upgrade_to(2)} --wait {limit}")
    wait(limit + 500ms)
    expect turn.exit_code() is none and upgrader.exit_code() is none

    wait(1500ms)
    expect turn.exit_code() == 121 and turn.stderr() == "formatgate: {locked_roster}\n"
    expect upgrader.exit_code() == 121
    expect upgrader.stdout() == "stopped at format 1, short of 2\nfailed: {locked_roster}\n"
  })
}

test "a rollback that gives up on a locked roster says so once, and saves nothing" with scenarios {
  with_two_steps_taken(() => {
    _ = lock_roster()
    expect run_command("{save_to("out")} --wait 0s") == stayed(121, "failed: {locked_roster}")
    expect new_names().is_empty()
  })
}

test "an upgrade that meets a locked roster after a step has begun waits as long again"
    with scenarios {
  with_folder(() => {
    write_file("steps/2-to-3", "slow")
    upgrader = launch("{upgrade_to(3)} --wait 5s")
    holder = lock_roster()
    wait(13s)  // The step has been over for 4 s.
    expect upgrader.exit_code() is none

    if each(true, false) {
      holder.signal(:kill)
      expect upgrader.wait_for_exit(1s) == 0
      return
    }

    expect upgrader.wait_for_exit(1500ms) == 121
    expect upgrader.stdout()
      == "upgraded from format 1 to 2\nstopped at format 2, short of 3\nfailed: {locked_roster}\n"
    expect read_file("shared/current/data/notes") == "n2" and not has_leftovers()
  })
}

test "however long a save takes to copy, it then waits for the roster afresh" with scenarios {
  set_time_limit(300s)
  with_two_steps_taken(() => {
    undoer = start_command("{save_to("out")} --wait 3s")
    (_, stalled) = at_each_operation(
      20s,
      () => wait(12s),
      _ => {
        if new_names().is_empty() { return none }
        wait(10s)
        some(lock_roster())
      },
    )

    if stalled is some(some(holder)) { holder.signal(:kill) }
    expect undoer.wait_for_exit(1s) == 0 and Retreat.saving.check_done_or_not() == saved_to("out")
  })
}

test "a report that a locked roster leaves incomplete says so" with scenarios {
  with_folder(() => {
    write_file("steps/1-to-2", "slow")
    upgrader = launch("{upgrade_to(2)} --wait 5s")
    _ = lock_roster()
    main_host().run_function(() => {
      for name in io.list_names("shared") {
        if name.starts_with("draft-") { io.remove_tree("shared/{name}/data") }
      }
    })

    expect upgrader.wait_for_exit(15s) == 122
    expect upgrader.stdout()
      == "stopped at format 1, short of 2\nfailed: the step left no data folder\nfailed: {locked_roster}\n"
    expect run_command(upgrade_to(1))
      == CommandResult { exit_code: 121, stdout: "at format 1\nfailed: {locked_roster}\n" }
  })
}

test "wherever the roster gets locked, a wait is kept and a report is true" with scenarios {
  set_time_limit(300s)
  with_folder(() => {
    is_upgrade = each(true, false)
    line = if is_upgrade { upgrade_to(2) } else { "{start_member_for_turns()} write shared" }
    is_behind_turn = each(true, false)
    if is_behind_turn { _ = launch(in_turn(any_release, "read", "stay")) }

    (process, holder) = at_each_operation(
      200ms,
      () => {
        started = start_command("{line} --wait 3s{if is_upgrade { "" } else { " -- append" }}")
        expect started.wait_for_exit(5s) is not none
        started
      },
      _ => lock_roster(),
      polls: is_behind_turn,
    )

    if holder is some(stuck) { stuck.signal(:kill) }
    said = "{process.stdout()}{process.stderr()}"
    if process.exit_code() != 0 {
      expect process.exit_code() == 121
      expect said.contains(locked_roster) or (is_behind_turn and said.contains("no turn after 3s"))
    }

    expect not has_leftovers()
    if not is_upgrade {
      expect shown() == if process.exit_code() == 0 { "1: nw" } else { "1: n" }
    } else if shown() == "2: n2" {
      expect said.starts_with("upgraded from format 1 to 2\nat format 2\n")
    } else {
      expect shown() == "1: n" and said.starts_with("stopped at format 1, short of 2\nfailed: ")
    }
  })
}

test "wherever the roster gets locked, a rollback keeps its wait and its report is true"
    with scenarios {
  set_time_limit(300s)
  check_locked_roster_during(:plain)
}

test "wherever the roster gets locked in a save, it goes with the rollback" with scenarios {
  set_time_limit(300s)
  check_locked_roster_during(:saving)
}
