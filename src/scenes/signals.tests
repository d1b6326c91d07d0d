// Upgrades and rollbacks that a signal interrupts.
import unix
import server/scenarios { start_command, wait }
import ./sweeps {
  Retreat, Retreat, at_each_operation, during_rollback, last_operation, opening_operations,
  terminate,
}
import ./helpers {
  any_release, folder_status, has_leftovers, in_turn, launch, lock_roster, new_names, save_to,
  shown, untouched, upgrade_to, with_folder, with_two_steps_taken,
}

fn check_signal_during(retreat: Retreat) {
  with_two_steps_taken(() => {
    (undoer, some((operation, format_then))) =
      during_rollback(retreat, (process, count) => terminate(process, count)) else return

    report = retreat.check_done_or_not()
    if operation <= opening_operations {
      expect undoer.exit_code() == 143 and undoer.stdout() == "" and report != retreat.went_back
    } else if undoer.stdout() == retreat.went_back {
      expect undoer.exit_code() == 0 and format_then == 1  // It was over by then.
    } else {
      expect undoer.exit_code() == 143 and undoer.stdout() == "{report}failed: ended by signal 15\n"
    }
  })
}

test "an upgrade that's interrupted as it waits says so at once" with scenarios {
  with_folder(() => {
    _ = launch(in_turn(any_release, "read", "stay"))
    if each(true, false) { _ = lock_roster() }
    upgrader = launch(upgrade_to(3))
    (kind, number) = each((unix.SignalKind.term, 15), (:int, 2), (:hup, 1))
    upgrader.signal(kind)
    expect upgrader.wait_for_exit(1s) == 128 + number
    expect upgrader.stdout()
      == "stopped at format 1, short of 3\nfailed: ended by signal {number}\n"
  })
}

test "a rollback that's interrupted as it waits says so, and saves nothing" with scenarios {
  with_two_steps_taken(() => {
    _ = launch(in_turn(any_release, "read", "stay"))
    undoer = launch(save_to("out"))
    undoer.signal(:term)
    expect undoer.wait_for_exit(1s) == 143
    expect undoer.stdout() == "stayed at format 3\nfailed: ended by signal 15\n"
    expect new_names().is_empty() and folder_status() == untouched
  })
}

test "wherever a signal falls in an upgrade, it goes no further and says where it is"
    with scenarios {
  set_time_limit(300s)
  with_folder(() => {
    is_join = each(true, false)
    joining = "join shared --name new --reads 1-3 --want 3 --steps steps -- stay"
    process = start_command(if is_join { joining } else { upgrade_to(3) })
    (_, some((operation, earlier))) = at_each_operation(
      1s,
      () => wait(5s),
      count => terminate(process, count),
      last: 2 * last_operation,
    ) else return

    expect process.exit_code() is not none and not has_leftovers()

    // A swap that it was about to make may still be made.
    format = ["1: n", "2: n2", "3: n23"].find(shown()).map(at => at + 1) else panic("it's whole")
    expect format <= earlier + 1

    said = "{process.stdout()}{process.stderr()}".replace("formatgate: ", "")
    report = [
      "stopped at format 1, short of 3\n",
      "upgraded from format 1 to 2\nstopped at format 2, short of 3\n",
      "upgraded from format 1 to 2\nupgraded from format 2 to 3\nat format 3\n",
    ][format - 1]

    if operation <= opening_operations {
      expect said == "" and format == 1 and process.exit_code() == 143
    } else if said == report {
      // The upgrade was over by then.
      expect earlier == 3 and process.exit_code() == if is_join { 143 } else { 0 }
    } else {
      expect said == "{report}failed: ended by signal 15\n" and process.exit_code() == 143
    }
  })
}

test "wherever a signal falls in a rollback, it says where the folder is" with scenarios {
  set_time_limit(300s)
  check_signal_during(:plain)
}

test "wherever a signal falls in a save, it goes with the rollback" with scenarios {
  set_time_limit(300s)
  check_signal_during(:saving)
}
