// A simulated machine that runs the real main as several processes, and stand-ins for the users'
// programs. The tests that use it are in scenes/, in a file for each subject.
import file_details
import tasks
import server/scenarios

fn variable(name: Literal) -> Text { copy Str(Env.get(name) else panic("{name} isn't set")) }

fn work_on_data(name: Str) {
  notes = system.any_path("{variable("FORMATGATE_DATA")}/notes")
  text = io.read_text(notes)
  if name == "show" {
    return Console.print("{variable("FORMATGATE_FORMAT")}: {text}")
  }

  _ = tasks.sleep(10ms)  // Two of these at once would lose a write.
  io.save(notes, "{text}w")
}

// A step adds its number to the notes, so one that took effect twice would show. It then does what
// its file says.
fn step(program: Str) -> u8 {
  (_, some(to)) = program.cut_text("-to-") else panic("no program is called {program}")
  notes = system.any_path("{variable("FORMATGATE_DATA")}/notes")
  io.save(notes, "{io.read_text(notes)}{to}", durable: false)
  orders = io.read_text(system.any_path(program))
  if orders.strip_prefix("make ") is some(entry) { make_entry(variable("FORMATGATE_DATA"), entry) }
  match orders {
    "fail" => return 9
    "slow" => _ = tasks.sleep(10s)
    else => {}
  }

  0
}

// Makes a pipe, or for "PATH -> TARGET" a link, in the folder `data` or beside it.
pub fn make_entry(data: Str, entry: Str) {
  (path, target) = entry.cut_text(" -> ")
  io.make_folders(system.any_path("{data}/deep"))
  at = system.any_path("{data}/{path}")
  match target {
    some(text) => file_details.make_symlink(system.any_path(text), at)
    none => file_details.make_pipe(at, 0o600)
  }
}

// Stands in for the users' own programs.
fn user_program(name: Str) -> u8 {
  match name {
    "stay" => _ = tasks.sleep(forever)
    "lock-roster" => {
      _held = io.lock("shared/participants/") catch e { return io.report(1, "{name}: {e}") }
      _ = tasks.sleep(forever)
    }
    "exit-7" => return 7
    "formatgate" => return main()
    "show" | "append" => work_on_data(name) catch e { return io.report(1, "{name}: {e}") }
    else => return step(name) catch e { io.report(1, "{name}: {e}") }
  }

  0
}

pub fn on_machine(scene: fn()) {
  scenarios.run(main, autostart: false, other_programs: user_program, scene)
}
