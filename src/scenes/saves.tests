// Rollbacks with --save-to.
import file_details
import io
import system
import tasks
import server/scenarios { main_host, power_loss, read_file, run_command, write_file }
import ../main { make_entry }
import ./sweeps { Retreat, Retreat, during_rollback }
import ./helpers {
  any_release, append, folder_status, format_on_disk, has_leftovers, in_turn, kept_name, names_in,
  new_names, pid, printed, roll_back_to, save_to, saved_notes, saved_to, shown, some_id,
  start_member, stayed, untouched, upgrade_to, with_two_steps_taken,
}

test "a rollback saves the data that it replaces, written or not, wherever it's told"
    with scenarios {
  with_two_steps_taken(() => {
    notes = if each(true, false) and append() == printed("") { "n23w" } else { "n23" }
    member = start_member("--name viewer --reads 1-3 --writes 3")
    (path, place) = each(
      ("out", "out"),
      ("./steps/../out/", "out"),
      ("/tmp/out", "/tmp/out"),
      ("shared/out", "shared/out"),
    )

    expect run_command("{save_to(path)}{each("", " --discard-writes")}")
      == printed("{saved_to(path)}read-only: viewer (pid {pid(member)}) reads 1-3 and writes 3\n")
    power_loss()
    expect names_in(system.any_path(place)) == ["notes"] and read_file("{place}/notes") == notes
    expect shown() == "1: n" and folder_status() == "format 1, held by a rollback"
  })
}

test "a rollback that's refused or has nothing to do ignores where it was to save" with scenarios {
  with_two_steps_taken(() => {
    member = start_member("--name new --reads 3 --writes 3")
    option = "--save-to {each("out", "steps", "nowhere/out")}"
    expect run_command("{roll_back_to(0)} {option}") == stayed(127, "failed: format 0 isn't kept")
    expect run_command("{roll_back_to(2)} {option}")
      == stayed(120, "blocked: new (pid {pid(member)}) reads 3 and writes 3")
    expect run_command("{roll_back_to(3)} {option}") == printed("at format 3\n")
    expect new_names().is_empty() and folder_status() == untouched
  })
}

test "a rollback that can't save stays where it is, and leaves what's there" with scenarios {
  with_two_steps_taken(() => {
    write_file("saves/full/notes", "mine")
    main_host().run_function(() => {
      io.make_folders("saves/vacant")
      file_details.make_symlink("nowhere", "saves/link")
    })

    member = start_member("--name viewer --reads 1-3")
    (path, reason) = each(
      ("saves/full", "it exists already"),
      ("saves/full/notes", "it exists already"),
      ("saves/vacant/", "it exists already"),
      ("saves/link", "it exists already"),
      ("saves/.", "it exists already"),
      ("saves/nowhere/out", "saves/nowhere: no such file or folder"),
    )

    read_only = "read-only: viewer (pid {pid(member)}) reads 1-3 and writes none"
    expect run_command("{save_to(path)}{each("", " --discard-writes")}")
      == stayed(125, "failed: can't save to {path}: {reason}\n{read_only}")
    expect names_in("saves") == ["full", "link", "vacant"] and names_in("saves/vacant").is_empty()
    expect read_file("saves/full/notes") == "mine"
    expect shown() == "3: n23" and folder_status() == untouched and not has_leftovers()
  })
}

test "nothing is saved among the gate's own files, however the path is spelled" with scenarios {
  with_two_steps_taken(() => {
    main_host().run_function(() => file_details.make_symlink("shared/current/data", "link"))
    path = each(
      "shared/current/data/out",
      "shared/current/out",
      "link/out",
      "/here/steps/../shared/current/data/out/",
      "shared/{kept_name(1)}/data/out",
      "shared/{kept_name(2)}/out",
      "shared/kept-3-written-{some_id}",
      "shared/draft-{some_id}",
      "shared/participants/{some_id}",
      "shared/turns/written-3",
    )

    expect run_command(save_to(path))
      == stayed(125, "failed: can't save to {path}: it's among the gate's own files")
    expect not main_host().run_function(() => io.exists(system.any_path(path)))
    expect shown() == "3: n23" and folder_status() == untouched and not has_leftovers()
  })
}

test "a path that only looks like one of the gate's own will do" with scenarios {
  with_two_steps_taken(() => {
    main_host().run_function(() => io.make_folders("shared/saves/current"))
    path = each("current", "shared/currently", "shared/kept-3", "shared/saves/current/data")
    expect run_command(save_to(path)) == printed(saved_to(path))

    for line in ["resume shared", upgrade_to(3), "forget shared --before 9"] {
      expect run_command(line).exit_code == 0
    }

    expect read_file("{path}/notes") == "n23"
  })
}

test "whenever someone else makes the folder first, it's left to them" with scenarios {
  set_time_limit(300s)
  with_two_steps_taken(() => {
    (undoer, some(is_theirs)) = during_rollback(:saving, (_, _) => {
      if new_names().has("out") { return false }
      main_host().run_function(() => io.make_folders("out"))
      true
    }) else return

    if not is_theirs {
      expect undoer.exit_code() == 0 and Retreat.saving.check_done_or_not() == saved_to("out")
      return
    }

    expect undoer.exit_code() == 125
    expect undoer.stdout() == "stayed at format 3\nfailed: can't save to out: it exists already\n"
    expect new_names() == ["out"] and names_in("out").is_empty() and shown() == "3: n23"
  })
}

test "data that can't be copied stops a save, which names the entry" with scenarios {
  with_two_steps_taken(() => {
    main_host().run_function(() => make_entry("shared/current/data", "pipe"))
    reason = "can't copy shared/current/data/pipe: it isn't a file, a folder or a link"
    expect run_command(save_to("out")) == stayed(125, "failed: can't save to out: {reason}")
    expect new_names().is_empty()
  })
}

test "a save that fails halfway leaves nothing" with scenarios {
  with_two_steps_taken(() => {
    write_file("shared/current/data/photo", "x".repeat(50_000))
    if each(true, false) {
      main_host().edit_disk(disk => disk.free_bytes = 20_000)
    } else {
      main_host().run_function(() => make_entry("shared/current/data", "pipe"))
    }

    result = run_command("{save_to("out")} --discard-writes")
    expect result.exit_code == 125 and result.stderr == ""
    expect result.stdout.starts_with("stayed at format 3\nfailed: can't save to out: ")
    expect new_names().is_empty() and shown() == "3: n23" and folder_status() == untouched
  })
}

test "a save is taken back if the disk can't swap" with scenarios {
  with_two_steps_taken(() => {
    main_host().edit_disk(disk => disk.supports_swaps = false)
    result = run_command(save_to("out"))
    expect result == stayed(125, "failed: shared is on a disk that can't swap two folders")
    expect Retreat.saving.check_done_or_not() == "stayed at format 3\n"
  })
}

test "whichever change to the disk fails, a rollback that stays has saved nothing" with scenarios {
  set_time_limit(300s)
  with_two_steps_taken(() => {
    changes = each(0..=100)
    main_host().edit_disk(disk => disk.failing_changes = [changes])
    result = run_command(save_to("out"))
    if changes == 100 { expect result.exit_code == 0 }  // So no change was left out.
    main_host().edit_disk(disk => disk.failing_changes = [])

    expect run_command("forget shared --before 0") == printed("")  // It clears away what's undone.
    expect result.stdout.starts_with(Retreat.saving.check_done_or_not())
  })
}

test "whatever fails, the data is in the folder or saved, and a save is whole" with scenarios {
  set_time_limit(300s)
  with_two_steps_taken(() => {
    _ = append()
    result = simulate(() => run_command(save_to("out")))
    expect saved_notes() == "n23w" or (saved_notes() is none and format_on_disk() == 3)

    power_loss()  // It may undo a swap whose sync failed.
    if shown() == "1: n" {
      expect saved_notes() == "n23w" and folder_status() == "format 1, held by a rollback"
      return
    }

    expect shown() == "3: n23w" and result.exit_code != 0
    expect saved_notes() is none or saved_notes() == "n23w"
    expect run_command(roll_back_to(1)).exit_code == 120
    expect run_command(save_to("again")).exit_code == 0 and read_file("again/notes") == "n23w"
  })
}

test "each write that races with two saves is in one of them or in the folder" with scenarios {
  set_time_limit(300s)
  with_two_steps_taken(() => {
    write = in_turn(any_release, "write", "append")
    lines = [write, save_to("out"), write, save_to("again"), write]
    results = simulate(only: [], () => tasks.map(lines, line => run_command(line)))
    expect results.all(result => result.exit_code == 0)
    [name] = new_names() else panic("just one of them has saved")
    saved = read_file("{name}/notes") else panic("it has the notes")
    expect results.count(result => result.stdout == saved_to(name)) == 1
    expect saved.replace("w", "") == "n23" and shown().replace("w", "") == "1: n"
    expect saved.count("w") + shown().count("w") == 3
  })
}
