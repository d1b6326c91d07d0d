// Which write turns count against a rollback.
import tasks
import server/scenarios { main_host, power_loss, run_command, write_file }
import ./helpers {
  any_release, append, files_of_folder, folder_status, format_on_disk, has_leftovers, in_turn,
  kept_name, launch, new_names, printed, remove_by_hand, roll_back_to, save_to, saved_notes,
  saved_to, shown, stayed, upgrade_to, with_folder, with_two_steps_taken,
}

// As tar and cp do, it leaves the files that the backup lacks.
fn unpack(backup: [(Text, Text)]) {
  for (path, text) in backup { write_file("shared/{path}", text) }
}

table Change | line: Str {
  up_to_2    | "upgrade shared --steps steps --to 2"
  up_to_3    | "upgrade shared --steps steps --to 3"
  write      | "join shared --name any --reads 1-3 --writes 1-3 -- formatgate write shared -- append"
  back_to_1  | "rollback shared --to 1 --discard-writes"
  back_to_2  | "rollback shared --to 2 --discard-writes"
}

type Changes = List<Change> where it.size <= 4

fn apply(changes: [Change]) {
  for change in changes {
    expect run_command(change.line).exit_code is 0 | 127
    expect run_command("resume shared").exit_code == 0
  }
}

test "a write turn counts against the formats before its own" with scenarios {
  with_folder(() => {
    _ = append()
    _ = run_command(upgrade_to(2))
    expect folder_status() == "format 2, kept: format 1"

    _ = append()
    _ = run_command(upgrade_to(3))
    expect folder_status() == "format 3, kept: format 1 (written since), kept: format 2"
  })
}

test "a write turn counts even if its command fails or is killed, but not if it's refused"
    with scenarios {
  with_folder(() => {
    _ = run_command(upgrade_to(2))
    expect run_command(in_turn("--name old --reads 1-2 --writes 1", "write", "append")).exit_code
      == 120
    expect run_command(in_turn(any_release, "read", "formatgate write shared -- append")).exit_code
      == 120
    reader = launch(in_turn(any_release, "read", "stay"))
    expect run_command(in_turn(any_release, "write --wait 1s", "append")).exit_code == 121
    reader.signal(:kill)
    expect folder_status() == "format 2, kept: format 1"

    writer = launch(in_turn(any_release, "write", each("exit-7", "stay")))
    if each(true, false) { power_loss() } else { writer.signal(:kill) }
    expect folder_status() == "format 2, kept: format 1 (written since)"
  })
}

test "whatever happened to the first writer, no power cut hides a write" with scenarios {
  set_time_limit(300s)
  with_folder(() => {
    _ = run_command(upgrade_to(2))
    _ = simulate(() => append())
    expect shown() == "2: n2" or folder_status() == "format 2, kept: format 1 (written since)"

    expect append() == printed("")
    power_loss()
    expect folder_status() == "format 2, kept: format 1 (written since)"
  })
}

test "once a format has been written, a write turn syncs nothing" with scenarios {
  with_folder(() => {
    _ = run_command(upgrade_to(2))
    _ = append()
    main_host().edit_disk(disk => disk.syncs_before_failure = 0)
    expect run_command(in_turn(any_release, "write", "exit-7")).exit_code == 7
  })
}

test "a write that a rollback puts back still counts" with scenarios {
  with_folder(() => {
    _ = run_command(upgrade_to(2))
    _ = append()
    _ = run_command(upgrade_to(3))
    expect run_command(roll_back_to(1)) == stayed(120, "failed: written since format 1 was kept")
    expect run_command(roll_back_to(2)).exit_code == 0
    expect run_command(roll_back_to(1)).exit_code == 120 and shown() == "2: n2w"
  })
}

test "a write that's made while a rollback waits for its turn counts" with scenarios {
  with_two_steps_taken(() => {
    reader = launch(in_turn(any_release, "read", "stay"))
    _ = launch(in_turn(any_release, "write", "append"))
    undoer = launch(roll_back_to(2))
    reader.signal(:term)
    expect undoer.wait_for_exit(1m) == 120 and shown() == "3: n23w"
  })
}

test "whatever fails in a rollback, later writes last and count" with scenarios {
  set_time_limit(300s)
  with_folder(() => {
    _ = run_command(upgrade_to(2))
    notes = if each(true, false) and append() == printed("") { "n2w" } else { "n2" }
    _ = run_command(upgrade_to(3))
    _ = simulate(() => run_command(roll_back_to(2)))
    expect append() == printed("")
    before = shown()
    expect before == "2: {notes}w" or before == "3: {notes}3w"

    power_loss()
    expect shown() == before
    expect run_command(roll_back_to(1)).stdout.ends_with("written since format 1 was kept\n")
  })
}

test "a write that races with rollbacks, an upgrade and forget is never lost" with scenarios {
  set_time_limit(300s)
  with_two_steps_taken(() => {
    write_file("steps/3-to-4", "")
    lines = [
      roll_back_to(2),
      in_turn(any_release, "write", "append"),
      upgrade_to(4),
      roll_back_to(1),
      each("resume shared", "forget shared --before 2"),
    ]
    results = simulate(only: [], () => tasks.map(lines, line => run_command(line)))
    expect results.all(result => result.exit_code is 0 | 120 | 127) and results[1] == printed("")
    expect shown().count("w") == 1 and not has_leftovers()
    expect ["1: n", "2: n2", "3: n23", "4: n234"].has(shown().replace("w", ""))
  })
}

test "a write that has been saved no longer counts" with scenarios {
  with_two_steps_taken(() => {
    _ = append()
    expect run_command("{roll_back_to(2)} --save-to out").exit_code == 0
    expect folder_status() == "format 2, held by a rollback, kept: format 1" and not has_leftovers()
    expect new_names() == ["out"]
  })
}

test "a save doesn't cover a format between that was written or removed by hand" with scenarios {
  with_folder(() => {
    is_removed = each(false, true)
    _ = run_command(upgrade_to(2))
    if not is_removed { _ = append() }
    _ = run_command(upgrade_to(3))
    if is_removed { remove_by_hand(kept_name(2)) }

    before = folder_status()
    expect run_command(save_to(each("out", "steps", "nowhere/out")))
      == stayed(120, "failed: written since format 1 was kept")
    expect new_names().is_empty() and folder_status() == before

    expect run_command("{save_to("out")} --discard-writes") == printed(saved_to("out"))
    expect saved_notes() == if is_removed { "n23" } else { "n2w3" }
  })
}

test "whichever backup has been unpacked over the folder, a later write counts" (
  earlier: Changes,
  later: Changes,
  is_upgraded: Bool,
) with scenarios {
  set_time_limit(300s)
  with_folder(() => {
    apply(earlier + [:up_to_2])
    backup = files_of_folder()
    apply(later)
    unpack(backup)

    expect append() == printed("")
    written = format_on_disk()
    if is_upgraded { apply([:up_to_3]) }
    for format in 1..written {
      expect folder_status().contains("kept: format {format} (written since)")
      expect run_command(roll_back_to(format)).exit_code == 120
    }
  })
}

test "a format that an unpacked backup has left kept twice counts as written since" with scenarios {
  with_folder(() => {
    apply([:up_to_3])
    backup = files_of_folder()
    apply([:back_to_2, :write, :up_to_3])
    unpack(backup)

    // Whichever of the two went back, the other would be deleted.
    for format in [1, 2] {
      expect run_command("{roll_back_to(format)}{each("", " --save-to out")}")
        == stayed(120, "failed: written since format {format} was kept")
    }
  })
}
