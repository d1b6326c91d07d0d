// These tests run the real main, as several processes, on a simulated machine.
import server/scenarios {
  CommandResult, check_all_or_nothing, check_concurrent, main_host, read_file, run_command,
  write_file,
}

fn on_machine(scene: fn()) { scenarios.run(main, autostart: false, scene) }

fn printed(stdout: Str) -> CommandResult { CommandResult { stdout } }

fn failed(exit_code: Int, message: Str) -> CommandResult {
  CommandResult { exit_code, stderr: "formatgate: {message}\n" }
}

test "a second init leaves the format alone" with scenarios {
  on_machine(() => {
    expect run_command("init shared --format 1") == printed("set up at format 1\n")
    expect run_command("init shared --format 2") == printed("already set up, and at format 1\n")
    expect run_command("status shared") == printed("format 1\n")
  })
}

test "init takes existing data only from current/data" with scenarios {
  scenarios.run(
    main,
    autostart: false,
    files: [("a/notes", "x"), ("b/current/data/notes", "x")],
    () => {
      expect run_command("init a --format 1")
        == failed(125, "a isn't empty. To share data that's there, move it to current/data first")
      expect run_command("status a") == failed(125, "a isn't set up. Run formatgate init first")
      expect run_command("init b --format 4") == printed("set up at format 4\n")
      expect read_file("b/current/data/notes") == "x"
    },
  )
}

test "a damaged format isn't guessed at" with scenarios {
  on_machine(() => {
    _ = run_command("init shared --format 1")
    write_file("shared/current/format", each("", "-1", "two"))
    expect run_command("status shared")
      == failed(125, "shared/current/format isn't a format number")
  })
}

test "of two inits at once, one sets the format" with scenarios {
  on_machine(() => {
    check_concurrent("init shared --format 1", "init shared --format 2", reads: ["status shared"])
  })
}

test "whatever fails, a folder is set up or it isn't" with scenarios {
  on_machine(() => {
    main_host().run_function(() => io.make_folders("shared"))
    check_all_or_nothing("init shared --format 1", reads: ["status shared"])
  })
}
