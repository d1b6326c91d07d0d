// Going back, who stops that, and the hold that follows it.
import server/scenarios { CommandResult, check_all_or_nothing, run_command, wait, write_file }
import ./sweeps { Retreat, Retreat, at_each_operation, during_rollback }
import ./helpers {
  any_release, append, folder_status, has_leftovers, in_turn, launch, newcomer, pid, printed,
  roll_back_to, shown, start_member, stayed, untouched, upgrade_to, with_folder,
  with_two_steps_taken,
}

fn held_short_of(goal: Int) -> Text {
  "stopped at format 2, short of {goal}\nfailed: held by a rollback\n"
}

fn check_join_during(retreat: Retreat, writes: Str) {
  with_two_steps_taken(() => {
    (undoer, some(member)) = during_rollback(retreat, (_, _) => {
      launch("join shared --name new --reads 3 --writes {writes} -- stay")
    }) else return

    wait(1s)
    report = retreat.check_done_or_not()
    if report == retreat.went_back {
      expect undoer.exit_code() == 0 and undoer.stdout() == report and member.exit_code() == 120
      return
    }

    who = "new (pid {pid(member)}) reads 3 and writes {writes}\n"
    read_only = if writes == "none" { "read-only: {who}" } else { "" }
    expect undoer.exit_code() == 120 and member.exit_code() is none
    expect undoer.stdout() == "{report}blocked: {who}{read_only}"
  })
}

test "a rollback puts a format back in one move, whoever can read those between" with scenarios {
  with_two_steps_taken(() => {
    member = start_member("--name gap --reads 1,3 --writes 3")
    read_only = "read-only: gap (pid {pid(member)}) reads 1,3 and writes 3\n"
    expect run_command(roll_back_to(1))
      == printed("rolled back from format 3 to 1\nat format 1\n{read_only}")
    expect run_command(roll_back_to(1)) == printed("at format 1\n{read_only}")
    expect run_command(roll_back_to(3)) == CommandResult {
      exit_code: 127,
      stdout: "stayed at format 1\nfailed: format 3 isn't kept\n{read_only}",
    }

    expect shown() == "1: n"
      and folder_status() == "format 1, held by a rollback"
      and not has_leftovers()
  })
}

test "a rollback to where the folder is doesn't hold it" with scenarios {
  with_two_steps_taken(() => {
    expect run_command(roll_back_to(3)) == printed("at format 3\n")
    expect folder_status() == untouched
  })
}

test "a rollback gives the first reason that it can't go back" with scenarios {
  with_two_steps_taken(() => {
    _ = append()
    member = start_member("--name new --reads 3 --writes 3")
    expect run_command(roll_back_to(0)) == stayed(127, "failed: format 0 isn't kept")
    expect run_command("{roll_back_to(2)}{each("", " --discard-writes")}")
      == stayed(120, "blocked: new (pid {pid(member)}) reads 3 and writes 3")

    member.signal(:kill)
    wait(1s)
    expect run_command(roll_back_to(2)) == stayed(120, "failed: written since format 2 was kept")
    expect folder_status()
      == "format 3, kept: format 1 (written since), kept: format 2 (written since)"
    expect shown() == "3: n23w" and not has_leftovers()

    // A write that has been discarded no longer counts.
    expect run_command("{roll_back_to(2)} --discard-writes").exit_code == 0
    expect shown() == "2: n2" and folder_status() == "format 2, held by a rollback, kept: format 1"
  })
}

test "whatever fails, a rollback has happened with its hold, or it hasn't" with scenarios {
  set_time_limit(300s)
  with_two_steps_taken(() => {
    _ = append()
    check_all_or_nothing("{roll_back_to(each(1, 2))} --discard-writes", reads: [
      in_turn(any_release, "read", "show"),
      "status shared",
    ])
  })
}

test "wherever a join falls in a rollback, exactly one of the two gives way" with scenarios {
  set_time_limit(300s)
  check_join_during(:plain, writes: "none")
}

test "wherever a join falls in a save, a rollback that it blocks leaves nothing" with scenarios {
  set_time_limit(300s)
  check_join_during(:saving, writes: "3")
}

test "no upgrade takes a step from a rollback until resume" with scenarios {
  with_two_steps_taken(() => {
    _ = run_command(roll_back_to(2))
    member = start_member("--name old --reads 1-2 --writes 1-2")
    expect run_command("upgrade shared --to 3 --steps {each("steps", "nowhere")}")
      == CommandResult { exit_code: 120, stdout: held_short_of(3) }

    member.signal(:kill)
    joined = run_command(newcomer("2-3", 3))
    expect joined.exit_code == 7 and joined.stderr.replace("formatgate: ", "") == held_short_of(3)
    expect run_command(upgrade_to(2)) == printed("at format 2\n")
    expect append() == printed("") and shown() == "2: n2w"

    for _ in 0..2 {
      expect run_command("resume shared") == printed("resumed at format 2\n")
    }

    expect run_command(upgrade_to(3)) == printed("upgraded from format 2 to 3\nat format 3\n")
    expect shown() == "3: n2w3"
    expect folder_status() == "format 3, kept: format 1 (written since), kept: format 2"
  })
}

test "the hold stops an upgrade that was already waiting" with scenarios {
  with_two_steps_taken(() => {
    write_file("steps/3-to-4", "")
    reader = launch(in_turn(any_release, "read", "stay"))
    undoer = launch(roll_back_to(2))
    upgrader = launch(upgrade_to(4))
    reader.signal(:term)
    expect undoer.wait_for_exit(1m) == 0 and upgrader.wait_for_exit(1m) == 120
    expect upgrader.stdout() == held_short_of(4) and shown() == "2: n2"
  })
}

test "wherever a rollback falls in an upgrade, that doesn't succeed short of its goal"
    with scenarios {
  set_time_limit(300s)
  with_folder(() => {
    (upgraded, undone) = at_each_operation(
      5s,
      () => run_command(upgrade_to(2)),
      _ => run_command("{roll_back_to(1)} --wait 0s"),
    )

    is_undone = undone is some(result) and result.stdout.starts_with("rolled back")
    expect shown() == if is_undone { "1: n" } else { "2: n2" }
    if upgraded != printed("upgraded from format 1 to 2\nat format 2\n") {
      expect is_undone
        and upgraded == CommandResult {
          exit_code: 120,
          stdout: "upgraded from format 1 to 2\nstopped at format 1, short of 2\nfailed: held by a rollback\n",
        }
    }
  })
}

test "whatever fails, the hold is lifted or it isn't" with scenarios {
  with_two_steps_taken(() => {
    _ = run_command(roll_back_to(2))
    check_all_or_nothing("resume shared", reads: ["status shared"])
  })
}
