// The upgrade command: its steps, who stops it, and what happens beside it.
import io
import server/scenarios {
  CommandResult, check_all_or_nothing, check_concurrent, main_host, run_command, wait, write_file,
}
import ../main { make_entry }
import ./sweeps { at_each_operation }
import ./helpers {
  any_release, has_leftovers, in_turn, launch, names_in, pid, printed, shown, start_member,
  upgrade_to, with_folder,
}

test "an upgrade takes each step once, and never goes back" with scenarios {
  with_folder(() => {
    expect run_command(upgrade_to(3))
      == printed("upgraded from format 1 to 2\nupgraded from format 2 to 3\nat format 3\n")
    expect run_command(upgrade_to(each(2, 3))) == printed("at format 3\n")
    expect shown() == "3: n23" and not has_leftovers()
  })
}

test "a step that fails or is missing leaves the format before it" with scenarios {
  with_folder(() => {
    write_file("steps/2-to-3", "fail")
    expect run_command(upgrade_to(4)) == CommandResult {
      exit_code: 122,
      stdout: "upgraded from format 1 to 2\nstopped at format 2, short of 4\nfailed: the step /here/steps/2-to-3 exited with 9\n",
    }

    expect shown() == "2: n2" and not has_leftovers()

    write_file("steps/2-to-3", "")
    expect run_command(upgrade_to(4)) == CommandResult {
      exit_code: 127,
      stdout: "upgraded from format 2 to 3\nstopped at format 3, short of 4\nfailed: there's no step 3-to-4 in /here/steps\n",
    }

    expect shown() == "3: n23"
  })
}

test "a step is missing too if its whole folder is" with scenarios {
  with_folder(() => {
    expect run_command("upgrade shared --steps stpes --to 2") == CommandResult {
      exit_code: 127,
      stdout: "stopped at format 1, short of 2\nfailed: there's no step 1-to-2 in stpes\n",
    }
  })
}

test "a step's result is published just if a later upgrade could copy it" with scenarios {
  with_folder(() => {
    path = each("odd", "deep/odd", "../odd")
    start = each("", "/", "./", "../", "../../", "../../../")
    entry = each(path, "{path} -> {start}{each("notes", "deep/", "deep/../notes", "deep/./x")}")

    // Another folder shows what an upgrade makes of that entry.
    expect run_command("init other --format 2").exit_code == 0
    write_file("other/current/data/notes", "n")
    main_host().run_function(() => make_entry("other/current/data", entry))
    trial = run_command("upgrade other --steps steps --to 3")

    write_file("steps/1-to-2", "make {entry}")
    result = run_command(upgrade_to(3))
    expect not has_leftovers()
    if trial.exit_code == 0 {
      expect result.exit_code == 0 and shown() == "3: n23"
      return
    }

    name = path.strip_prefix("../") else "data/{path}"
    expect trial.stdout.contains("failed: can't copy other/current/{name}: ")
    expect result.exit_code == 122 and shown() == "1: n"
    expect result.stdout.starts_with(
      "stopped at format 1, short of 3\nfailed: the step /here/steps/1-to-2 left {name}, "
    )
  })
}

test "data that can't be copied stops an upgrade, which names the entry" with scenarios {
  with_folder(() => {
    main_host().run_function(() => make_entry("shared/current/data", "pipe"))
    expect run_command(upgrade_to(2)) == CommandResult {
      exit_code: 125,
      stdout: "stopped at format 1, short of 2\nfailed: can't copy shared/current/data/pipe: it isn't a file, a folder or a link\n",
    }

    expect shown() == "1: n" and not has_leftovers()
  })
}

test "whatever fails, a step has happened or it hasn't" with scenarios {
  set_time_limit(300s)
  with_folder(() => {
    check_all_or_nothing(upgrade_to(2), reads: [
      in_turn(any_release, "read", "show"),
      "status shared",
    ])
  })
}

test "an upgrade goes as far as the living can read, and names who stops it" with scenarios {
  with_folder(() => {
    old_one = start_member("--name old --reads 1-2 --writes 1")
    _ = start_member(any_release)
    line = "old (pid {pid(old_one)}) reads 1-2 and writes 1\n"
    expect run_command(upgrade_to(3)) == CommandResult {
      exit_code: 120,
      stdout: "upgraded from format 1 to 2\nstopped at format 2, short of 3\nblocked: {line}read-only: {line}",
    }

    expect shown() == "2: n2"

    old_one.signal(:kill)
    wait(1s)
    expect run_command(upgrade_to(3)) == printed("upgraded from format 2 to 3\nat format 3\n")
  })
}

test "someone who joins while a step runs can still stop it" with scenarios {
  with_folder(() => {
    write_file("steps/1-to-2", "slow")
    upgrader = launch(upgrade_to(2))
    late = start_member("--name late --reads 1 --writes 1")
    expect upgrader.wait_for_exit(1m) == 120
    expect upgrader.stdout()
      == "stopped at format 1, short of 2\nblocked: late (pid {pid(late)}) reads 1 and writes 1\n"
    expect shown() == "1: n" and not has_leftovers()
  })
}

test "wherever a join falls in an upgrade, exactly one of the two gives way" with scenarios {
  with_folder(() => {
    (upgraded, some(member)) = at_each_operation(
      2s,
      () => run_command(upgrade_to(2)),
      _ => launch("join shared --name old --reads 1 -- stay"),
    ) else return

    wait(1s)
    expect (upgraded.exit_code, member.exit_code(), shown()) is (0, some(120), "2: n2")
      | (120, none, "1: n")
  })
}

test "an upgrade that's stopped by a damaged registration still says how far it got"
    with scenarios {
  with_folder(() => {
    _ = start_member(any_release)
    write_file("steps/2-to-3", "slow")
    upgrader = launch(upgrade_to(3))
    id = names_in("shared/participants")[0]
    main_host().run_function(() => io.open_to_write("shared/participants/{id}").resize(1))

    expect upgrader.wait_for_exit(1m) == 125
    expect upgrader.stdout().starts_with(
      "upgraded from format 1 to 2\nstopped at format 2, short of 3\nfailed: shared/participants/{id} is in use, but damaged: "
    )
    expect shown() == "2: n2" and not has_leftovers()

    // Nor does it keep out a newcomer who can make do.
    patient = in_turn("--name new --reads 1-3 --want 3 --steps steps", "read", "show")
    expect run_command(patient).stdout == "2: n2\n"
  })
}

test "wherever an upgrade falls in a command's first look at the format, it finds one"
    with scenarios {
  with_folder(() => {
    (listed, _) = at_each_operation(
      5s,
      () => run_command("status shared"),
      _ => run_command(upgrade_to(3)),
      last: 40,
    )

    expect listed.exit_code == 0
      and listed.stdout.lines()[0] is "format 1" | "format 2" | "format 3"
  })
}

// A release may well run init each time that it starts.
test "commands that take no turn aren't upset by an upgrade beside them" with scenarios {
  with_folder(() => {
    line = each("init shared --format 1", "status shared")
    check_concurrent(line, upgrade_to(2), reads: [in_turn(any_release, "read", "show")])
  })
}
