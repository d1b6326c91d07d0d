// Newcomers who upgrade as they join, and who race with each other.
import io
import tasks
import server/scenarios { CommandResult, main_host, power_loss, run_command, wait, write_file }
import ./helpers {
  any_release, has_leftovers, in_turn, launch, newcomer, pid, printed, shown, spelled, start_member,
  upgrade_to, with_folder,
}

test "a newcomer upgrades as it joins, and makes do with an older format if it can" with scenarios {
  with_folder(() => {
    old_one = start_member("--name old --reads 1 --writes 1")
    stopped = "formatgate: stopped at format 1, short of 3\nformatgate: blocked: old (pid {pid(old_one)}) reads 1 and writes 1\n"
    patient = in_turn("--name new --reads 1-3 --want 3 --steps steps", "read", "show")
    strict = in_turn("--name new --reads 3 --want 3 --steps steps", "read", "show")
    expect run_command(patient) == CommandResult { stdout: "1: n\n", stderr: stopped }
    expect run_command(strict) == CommandResult {
      exit_code: 120,
      stderr: "{stopped}formatgate: new reads 3, and the folder is at format 1\n",
    }

    old_one.signal(:term)
    wait(1s)
    result = run_command(strict)
    expect result.stdout == "3: n23\n" and result.stderr.ends_with("formatgate: at format 3\n")
    expect run_command(patient) == printed("3: n23\n")
  })
}

test "a newcomer can't want a format without steps, or one that it can't read" with scenarios {
  with_folder(() => {
    options = each("--want 2", "--steps steps", "--want 3 --steps steps")
    expect run_command("join shared --name new --reads 1-2 {options} -- exit-7").exit_code == 2
    expect shown() == "1: n"
  })
}

test "a newcomer who would be stuck halfway leaves the folder to those who write it"
    with scenarios {
  with_folder(() => {
    old_one = start_member("--name old --reads 1-2 --writes 1")
    expect run_command(newcomer("3", 3)) == CommandResult {
      exit_code: 120,
      stderr: """
        formatgate: stopped at format 1, short of 3
        formatgate: blocked: old (pid {pid(old_one)}) reads 1-2 and writes 1
        formatgate: new reads 3, and the folder is at format 1

        """,
    }

    expect shown() == "1: n"
  })
}

test "a newcomer stays at a format that it reads if a step to the next one is missing"
    with scenarios {
  with_folder(() => {
    expect run_command(newcomer("1,5", 5)) == CommandResult {
      exit_code: 7,
      stderr: """
        formatgate: stopped at format 1, short of 5
        formatgate: failed: there's no step 3-to-4 in /here/steps

        """,
    }

    expect shown() == "1: n"
  })
}

test "a newcomer goes as far as the last format that it reads and can reach" with scenarios {
  with_folder(() => {
    write_file("steps/3-to-4", "")
    middle = start_member("--name mid --reads 1-3 --writes 1-3")
    expect run_command(newcomer("2,4", 4)) == CommandResult {
      exit_code: 7,
      stderr: """
        formatgate: upgraded from format 1 to 2
        formatgate: stopped at format 2, short of 4
        formatgate: blocked: mid (pid {pid(middle)}) reads 1-3 and writes 1-3

        """,
    }

    expect shown() == "2: n2"
  })
}

test "a newcomer leaves the folder at the furthest format that it reads and can reach"
    with scenarios {
  with_folder(() => {
    for name in ["3-to-4", "4-to-5"] { write_file("steps/{name}", "") }
    want = each(3, 4)
    reads = [each(true, false), each(true, false), want == 3 or each(true, false), true]

    // 5 is past the goal, so it's in nobody's way.
    unreadable = each(2..=5)
    missing = each(2..=5)
    _ = start_member("--name old --reads 1-{unreadable - 1},{unreadable + 1}-9")
    main_host().run_function(() => io.remove("steps/{missing - 1}-to-{missing}"))

    var reached = 1
    for format in 2..=want {
      if format < unreadable and format < missing and reads[format - 1] { reached = format }
    }

    result = run_command(newcomer(spelled(reads), want))
    expect shown() == ["1: n", "2: n2", "3: n23", "4: n234"][reached - 1]
    expect result.exit_code == if reads[reached - 1] { 7 } else { 120 }
    expect result.stderr.contains("blocked: old") == (unreadable <= min(want, missing))
    expect result.stderr.contains("there's no step {missing - 1}-to-{missing}")
      == (missing <= want and missing < unreadable)
  })
}

test "a newcomer drops a step if someone who joined during it bars the way on" with scenarios {
  with_folder(() => {
    write_file("steps/1-to-2", "slow")
    arriving = launch(newcomer("3", 3))
    late = start_member("--name late --reads 1-2 --writes 1")
    expect arriving.wait_for_exit(1m) == 120
    expect arriving.stderr().contains("blocked: late (pid {pid(late)})")
    expect shown() == "1: n" and not has_leftovers()
  })
}

test "an interrupted newcomer reports, and doesn't start its command" with scenarios {
  with_folder(() => {
    old_one = start_member("--name old --reads 1-3 --writes 1")
    write_file("steps/2-to-3", "slow")
    arriving = launch(newcomer("1-3", 3))
    arriving.signal(:term)
    expect arriving.wait_for_exit(2s) == 143
    expect arriving.stderr() == """
      formatgate: upgraded from format 1 to 2
      formatgate: stopped at format 2, short of 3
      formatgate: failed: ended by signal 15
      formatgate: read-only: old (pid {pid(old_one)}) reads 1-3 and writes 1

      """
    expect shown() == "2: n2" and not has_leftovers()
  })
}

test "a newcomer needn't wait out a rival who has passed its goal" with scenarios {
  with_folder(() => {
    write_file("steps/2-to-3", "slow")
    _ = launch(upgrade_to(3))
    expect run_command("{upgrade_to(2)} --wait 1s") == printed("at format 2\n")
  })
}

test "racing newcomers take each step once between them, and lose no write" with scenarios {
  with_folder(() => {
    lines = [upgrade_to(3), upgrade_to(2), upgrade_to(3), in_turn(any_release, "write", "append")]
    results = simulate(only: [], () => tasks.map(lines, line => run_command(line)))
    expect results.all(result => result.exit_code == 0)
    expect results.sum(result => result.stdout.count("upgraded")) == 2
    expect shown() is "3: nw23" | "3: n2w3" | "3: n23w"
  })
}

test "newcomers who race take each step once, whichever process is killed and when" with scenarios {
  set_time_limit(300s)
  with_folder(() => {
    results =
      simulate(only: [:process_crash], () => tasks.map_index(2, _ => run_command(upgrade_to(3))))
    expect results.sum(result => result.stdout.count("upgraded from format 1")) <= 1
    expect results.sum(result => result.stdout.count("upgraded from format 2")) <= 1
    expect shown() is "1: n" | "2: n2" | "3: n23"
    if results.any(result => result.exit_code == 0) { expect shown() == "3: n23" }

    expect run_command(upgrade_to(3)).exit_code == 0
    expect shown() == "3: n23" and not has_leftovers()
  })
}

test "whatever fails, later writes last, and the next newcomer finishes the job" with scenarios {
  set_time_limit(300s)
  with_folder(() => {
    _ = simulate(() => run_command(upgrade_to(3)))
    expect run_command(in_turn(any_release, "write", "append")) == printed("")
    before = shown()
    expect before is "1: nw" | "2: n2w" | "3: n23w"

    power_loss()
    expect shown() == before
    expect run_command(upgrade_to(3)).exit_code == 0
    expect shown() == match before {
      "1: nw" => "3: nw23"
      "2: n2w" => "3: n2w3"
      else => before
    }

    expect not has_leftovers()
  })
}
