// Who gets a turn, and in what order.
import io
import tasks
import server/scenarios { main_host, read_file, run_command, start_command, wait, write_file }
import ./helpers {
  any_release, failed, in_turn, launch, printed, shown, start_member, upgrade_to, with_folder,
}

// The turns that status shows, without their process IDs.
fn listed_turns() -> List<Text> {
  run_command("status shared").stdout.lines().filter_map(line => {
    (name, rest) = (try line.strip_prefix("turn: ")).cut_text(" (pid ")
    "{name}{try (try rest).cut(')').1}"
  })
}

test "one who can read the format but not write it gets only read turns" with scenarios {
  with_folder(() => {
    viewer = "--name viewer --reads 1-2 --writes 2"
    expect run_command(in_turn(viewer, "write", "append"))
      == failed(120, "viewer reads 1-2 and writes 2, and the folder is at format 1")
    expect run_command(in_turn(any_release, "write", "append")) == printed("")
    expect run_command(in_turn(viewer, "read", "show")) == printed("1: nw\n")
  })
}

test "a turn is judged by the caller's own registration, whoever else has joined" with scenarios {
  with_folder(() => {
    _ = start_member("--name same --reads 1 --writes 1")
    expect run_command(in_turn("--name same --reads 1", "write", "append"))
      == failed(120, "same reads 1 and writes none, and the folder is at format 1")

    _ = start_member("--name same --reads 1")
    expect run_command(in_turn("--name same --reads 1 --writes 1", "write", "append"))
      == printed("")

    expect run_command("init other --format 1").exit_code == 0
    expect run_command("join other {any_release} -- formatgate write shared -- append")
      == failed(120, "its participant has ended, or joined another folder")
    expect shown() == "1: nw"
  })
}

test "there are no turns for strangers, or inside a turn" with scenarios {
  with_folder(() => {
    expect run_command("read shared -- show")
      == failed(120, "turns are for participants. Run this under formatgate join")
    expect run_command("FORMATGATE_PARTICIPANT=gone read shared -- show")
      == failed(120, "its participant has ended, or joined another folder")
    expect run_command(in_turn(any_release, "read", "formatgate write shared -- append"))
      == failed(120, "a turn inside a turn could wait for itself forever")
  })
}

test "a turn on another folder in between doesn't hide a turn inside a turn" with scenarios {
  with_folder(() => {
    expect run_command("init other --format 1").exit_code == 0
    other_turn = "formatgate join other {any_release} -- formatgate write other --"
    expect run_command(in_turn(any_release, "write", "{other_turn} exit-7")).exit_code == 7

    inner = in_turn(any_release, "write --wait 1s", "append")
    expect run_command(in_turn(any_release, "write", "{other_turn} formatgate {inner}"))
      == failed(120, "a turn inside a turn could wait for itself forever")
  })
}

test "a write that waited behind an upgrade is judged by the new format" with scenarios {
  with_folder(() => {
    write_file("steps/1-to-2", "slow")
    _ = launch(upgrade_to(2))
    expect run_command(in_turn("--name old --reads 1-2 --writes 1", "write", "append"))
      == failed(120, "old reads 1-2 and writes 1, and the folder is at format 2")
    expect shown() == "2: n2"
  })
}

test "readers share a turn, and don't overtake a writer who is waiting" with scenarios {
  with_folder(() => {
    reader = launch(in_turn("--name reader --reads 1", "read", "stay"))
    expect run_command(in_turn(any_release, "read --wait 0s", "show")) == printed("1: n\n")

    writer = launch(in_turn(any_release, "write", "append"))
    late = run_command(in_turn(any_release, "read --wait 2s", "show"))
    expect late.exit_code == 121
    expect late.stderr.starts_with("formatgate: no turn after 2s: reader (pid ")
    expect late.stderr.contains(") is reading, any (pid ")
    expect late.stderr.ends_with(") is waiting to start writing\n")

    reader.signal(each(:term, :kill))
    expect writer.wait_for_exit(1m) == 0
    expect run_command(in_turn(any_release, "read", "show")) == printed("1: nw\n")
  })
}

test "when one who is waiting gives up or dies, the next still waits for the turn ahead"
    with scenarios {
  with_folder(() => {
    (held, wanted) = each(("write", "read"), ("read", "write"), ("write", "write"))
    holder = launch(in_turn("--name holder --reads 1 --writes 1", held, "stay"))
    quitter = launch(in_turn(any_release, "write --wait 3s", "append"))
    next = launch(in_turn(any_release, wanted, "exit-7"))
    if each(true, false) { quitter.signal(:term) }
    wait(10s)
    expect quitter.exit_code() is not none and next.exit_code() is none

    holder.signal(:term)
    expect next.wait_for_exit(1m) == 7
    expect read_file("shared/current/data/notes") == "n"
  })
}

test "nobody who waited for a turn uses it once the folder has left its path" with scenarios {
  with_folder(() => {
    holder = launch(in_turn(any_release, "write", "stay"))
    old_one = "--name old --reads 1 --writes 1"
    waiter = start_command(
      each(in_turn(old_one, "write", "append"), in_turn(old_one, "read", "show"), upgrade_to(2))
    )
    wait(1s)
    main_host().run_function(() => io.rename("shared", "aside"))
    is_replaced = each(true, false)
    if is_replaced {
      expect run_command("init shared --format 7").exit_code == 0
      write_file("shared/current/data/notes", "restored")
    }

    holder.signal(:term)
    expect waiter.wait_for_exit(1m) == 125
    expect "{waiter.stdout()}{waiter.stderr()}".contains("shared was moved or replaced")
    expect read_file("aside/current/data/notes") == "n"
    if is_replaced { expect shown() == "7: restored" }
  })
}

test "a turn is listed for as long as its command or its step runs" with scenarios {
  with_folder(() => {
    write_file("steps/1-to-2", "slow")
    upgrader = launch(upgrade_to(2))
    writer = start_command(in_turn(any_release, "write", "stay"))
    wait(8s)
    expect listed_turns() == ["upgrade to format 2 is writing", "any is waiting to start writing"]

    expect upgrader.wait_for_exit(1m) == 0
    wait(1h)
    expect listed_turns() == ["any is writing"]

    writer.signal(:term)
    wait(1s)
    expect listed_turns().is_empty()
  })
}

test "writers at the same time lose nothing" with scenarios {
  with_folder(() => {
    results = simulate(
      only: [],
      () => tasks.map_index(3, _ => run_command(in_turn(any_release, "write", "append"))),
    )
    expect results.all(result => result == printed(""))
    expect read_file("shared/current/data/notes") == "nwww"
  })
}
