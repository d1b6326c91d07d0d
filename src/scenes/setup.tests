// Setting a folder up, and leaving other people's files alone.
import io
import server/scenarios {
  check_all_or_nothing, check_concurrent, main_host, read_file, run_command, write_file,
}
import ../main { on_machine }
import ./helpers { any_release, failed, in_turn, printed, shown, some_id, upgrade_to, with_folder }

test "a second init leaves the format alone" with scenarios {
  on_machine(() => {
    expect run_command("init shared --format 1") == printed("set up at format 1\n")
    expect run_command("init shared --format 2") == printed("already set up, and at format 1\n")
    expect run_command("status shared") == printed("format 1\n")
  })
}

test "init takes existing data only from current/data" with scenarios {
  on_machine(() => {
    for path in ["a/notes", "b/current/data/notes"] { write_file(path, "x") }
    expect run_command("init a --format 1")
      == failed(125, "a isn't empty. To share data that's there, move it to current/data first")
    expect run_command("status a") == failed(125, "a isn't set up. Run formatgate init first")
    expect run_command("init b --format 4") == printed("set up at format 4\n")
    expect read_file("b/current/data/notes") == "x"
  })
}

test "of two inits at once, one sets the format" with scenarios {
  on_machine(() => {
    check_concurrent("init shared --format 1", "init shared --format 2", reads: ["status shared"])
  })
}

test "whatever fails, a folder is set up or it isn't" with scenarios {
  on_machine(() => {
    main_host().run_function(() => io.make_folders("shared"))
    check_all_or_nothing("init shared --format 1", reads: ["status shared"])
  })
}

test "a damaged format isn't guessed at" with scenarios {
  on_machine(() => {
    _ = run_command("init shared --format 1")
    write_file("shared/current/format", each("", "-1", "two"))
    expect run_command("status shared")
      == failed(125, "shared/current/format isn't a format number")
  })
}

test "a folder of someone's own, that looks like a shared one, is left alone" with scenarios {
  on_machine(() => {
    name = each(
      "participants/alice.csv",
      "participants/{some_id}",
      "turns/{some_id}",
      "draft-{some_id}/chapter",
      "kept-1-written-{some_id}/chapter",
    )
    write_file("shared/{name}", "mine")
    main_host().run_function(() => {
      io.make_folders("shared/participants")
      io.make_folders("shared/turns")
    })

    expect run_command(upgrade_to(2))
      == failed(125, "shared isn't set up. Run formatgate init first")
    expect run_command("init shared --format 1") == failed(
      125,
      "shared isn't empty. To share data that's there, move it to current/data first",
    )
    expect run_command(in_turn(any_release, "read", "exit-7")).exit_code == 125
    expect read_file("shared/{name}") == "mine"
  })
}

test "what someone has put beside the gate's files isn't cleared away with them" with scenarios {
  with_folder(() => {
    name = each(
      "draft-notes.txt",
      "draft-plan/a",
      "kept-2/a",
      "kept-2-old/a",
      "participants/README",
      "turns/old/1.json",
    )
    write_file("shared/{name}", "mine")
    expect run_command(upgrade_to(2)).exit_code == 0
    expect shown() == "2: n2"
    expect read_file("shared/{name}") == "mine"
  })
}
