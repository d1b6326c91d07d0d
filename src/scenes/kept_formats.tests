// Keeping formats, ones that are damaged, forgetting them, and clearing away leftovers.
import file_details
import io
import system
import server/scenarios { main_host, power_loss, run_command, start_command, write_file }
import ../main { on_machine }
import ./sweeps { Retreat, Retreat, during_rollback }
import ./helpers {
  append, files_of_folder, folder_status, format_on_disk, has_leftovers, kept_name, names_in,
  new_names, printed, remove_by_hand, roll_back_to, save_to, shown, some_id, stayed, untouched,
  upgrade_to, with_folder, with_two_steps_taken,
}

// Gives a folder in shared/ a part that can't be deleted.
fn jam(name: Str) {
  write_file("shared/{name}/data/stuck/file", "x")
  main_host().edit_disk(disk => disk.mount("shared/{name}/data/stuck"))
}

test "each format that a step replaces is kept, and listed in order" with scenarios {
  on_machine(() => {
    _ = run_command("init shared --format 8")
    write_file("shared/current/data/notes", "n")
    for name in ["8-to-9", "9-to-10", "10-to-11"] { write_file("steps/{name}", "") }
    write_file("steps/11-to-12", "fail")
    expect run_command(upgrade_to(12)).exit_code == 122
    expect folder_status() == "format 11, kept: format 8, kept: format 9, kept: format 10"
    expect not has_leftovers()
  })
}

test "whatever fails in an upgrade, each step that was published can be undone" with scenarios {
  set_time_limit(300s)
  with_folder(() => {
    _ = simulate(() => run_command(upgrade_to(3)))
    if each(true, false) { power_loss() }
    format = format_on_disk()
    expect folder_status() == ["format 1", "format 2, kept: format 1", untouched][format - 1]
    for earlier in reverse 1..format {
      expect run_command(roll_back_to(earlier)).exit_code == 0
      expect shown() == ["1: n", "2: n2"][earlier - 1] and not has_leftovers()
    }
  })
}

test "a kept format that has lost a part counts as removed by hand" with scenarios {
  with_two_steps_taken(() => {
    name = kept_name(2)
    part = each("{name}/data", "{name}/format", name)
    main_host().run_function(() => {
      path = system.any_path("shared/{part}")
      io.rename(path, "moved")
      match each(0..3) {
        0 => {}
        1 => file_details.make_symlink("/here/moved", path)
        else => if part.ends_with("/format") { io.make_folders(path) } else { io.save(path, "") }
      }
    })

    before = files_of_folder().filter(((path, _)) => not path.starts_with("turns/"))
    for option in ["", " --discard-writes", " --save-to out"] {
      expect run_command("{roll_back_to(2)}{option}") == stayed(127, "failed: format 2 isn't kept")
    }

    expect run_command(save_to("out")) == stayed(120, "failed: written since format 1 was kept")
    expect files_of_folder().filter(((path, _)) => not path.starts_with("turns/")) == before
    expect folder_status() == "format 3, kept: format 1 (written since)"
      and new_names() == ["moved"]

    expect run_command(
      each("forget shared --before 3", "{roll_back_to(1)} --discard-writes")
    ).exit_code == 0
    expect not names_in("shared").has(name) and not has_leftovers()
  })
}

test "a kept format that loses its data during a rollback isn't put back" with scenarios {
  set_time_limit(300s)
  with_two_steps_taken(() => {
    data = "{kept_name(1)}/data"
    (undoer, some(true)) = during_rollback(each(Retreat.all), (_, _) => {
      is_locked = start_command("status shared").wait_for_exit(100ms) is none
      if is_locked or format_on_disk() == 1 { return false }  // That's too late to be noticed.
      remove_by_hand(data)
      true
    }) else return

    expect undoer.exit_code() == 127
    expect undoer.stdout() == "stayed at format 3\nfailed: format 1 isn't kept\n"
    expect shown() == "3: n23" and new_names().is_empty() and not has_leftovers()
  })
}

test "a kept format that can't be looked into is listed, and isn't put back" with scenarios {
  with_two_steps_taken(() => {
    name = kept_name(2)
    main_host().run_function(() => file_details.chmod("shared/{name}", 0))
    expect run_command(roll_back_to(2)).exit_code == 125 and folder_status() == untouched
  })
}

test "a kept format whose number has been changed isn't put back" with scenarios {
  with_two_steps_taken(() => {
    write_file("shared/{kept_name(2)}/format", "7")
    expect run_command(roll_back_to(2)).exit_code == 125 and folder_status() == untouched
  })
}

test "forget deletes the formats below its limit, and no others" with scenarios {
  with_two_steps_taken(() => {
    _ = append()
    expect run_command("forget shared --before 1") == printed("")
    if each(true, false) {
      expect run_command("forget shared --before 9")
        == printed("forgot format 1\nforgot format 2\n")
      expect folder_status() == "format 3"
    } else {
      expect run_command("forget shared --before 2") == printed("forgot format 1\n")
      expect folder_status() == "format 3, kept: format 2 (written since)"
    }

    expect run_command(roll_back_to(1)) == stayed(127, "failed: format 1 isn't kept")
    expect shown() == "3: n23w" and not has_leftovers()
  })
}

// Its ticket fits in the room that the last one leaves.
test "forget works on a disk that's full" with scenarios {
  with_two_steps_taken(() => {
    main_host().edit_disk(disk => disk.free_bytes = 0)
    expect run_command("forget shared --before 2") == printed("forgot format 1\n")
  })
}

test "whatever fails in forget, a format that's still listed is whole" with scenarios {
  set_time_limit(300s)
  with_two_steps_taken(() => {
    result = simulate(() => run_command("forget shared --before 3"))
    power_loss()
    listed = folder_status()
    expect listed == untouched or listed is "format 3, kept: format 2" | "format 3"
    if result.exit_code == 0 { expect listed == "format 3" }

    for (format, notes) in [(2, "n2"), (1, "n")] {
      is_listed = listed.contains("kept: format {format}")
      expect run_command(roll_back_to(format)).exit_code == if is_listed { 0 } else { 127 }
      if is_listed { expect shown() == "{format}: {notes}" }
    }

    expect run_command("forget shared --before 3") == printed("") and not has_leftovers()
  })
}

test "what forget can't delete is named, isn't kept, and doesn't stop a rollback" with scenarios {
  with_two_steps_taken(() => {
    write_file("steps/3-to-4", "")
    _ = run_command(upgrade_to(4))
    jam(kept_name(1))
    first = run_command("forget shared --before 3")
    expect first.exit_code == 125 and first.stdout == "forgot format 2\n"
    expect first.stderr.starts_with(
      "formatgate: format 1 is no longer kept, but can't be deleted: shared/draft-"
    )
    expect first.stderr.contains("/data/stuck")
    expect folder_status() == "format 4, kept: format 3"
    expect run_command(roll_back_to(1)).exit_code == 127

    second = run_command("forget shared --before 3")
    expect second.exit_code == 125 and second.stderr.starts_with("formatgate: shared/draft-")
    undone = run_command(roll_back_to(3))
    expect undone.exit_code == 0
      and undone.stdout == "rolled back from format 4 to 3\nat format 3\n"
    expect shown() == "3: n23"
  })
}

test "a rollback only warns of a leftover that it can't delete, however it ends" with scenarios {
  with_two_steps_taken(() => {
    jam("draft-{some_id}")
    (to, exit_code) = each((0, 127), (2, 0), (3, 0))
    result = run_command(roll_back_to(to))
    expect result.exit_code == exit_code and result.stderr.lines().size == 1
    expect result.stderr.starts_with("formatgate: a draft is left: \"shared/draft-{some_id}/data/")
  })
}

test "what a rollback couldn't delete is never taken for a kept format" with scenarios {
  with_two_steps_taken(() => {
    jam(each("current", kept_name(2)))
    result = run_command(roll_back_to(1))
    expect result.exit_code == 125
    expect result.stdout.starts_with("rolled back from format 3 to 1\nat format 1\nfailed: shared/")
    expect run_command(roll_back_to(1)).exit_code == 0
    expect run_command("resume shared").exit_code == 0
    expect run_command(upgrade_to(3)).exit_code == 125
    expect shown() == "1: n" and folder_status() == "format 1"
  })
}

test "an older gate's leftover isn't taken for a kept format" with scenarios {
  with_folder(() => {
    write_file("shared/current/format", "2\n")
    write_file("shared/draft-{some_id}/format", "1\n")
    write_file("shared/draft-{some_id}/data/notes", "half deleted")
    expect folder_status() == "format 2" and run_command(roll_back_to(1)).exit_code == 127
    expect append() == printed("") and run_command(upgrade_to(3)).exit_code == 0
    expect folder_status() == "format 3, kept: format 2" and not has_leftovers()
  })
}
