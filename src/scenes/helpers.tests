// What the scenes in this folder share. A helper that only one subject needs is in that file.
import io
import system
import server/scenarios {
  CommandResult, HostProcess, main_host, read_file, run_command, start_command, wait, write_file,
}
import ../main { on_machine }

// --- Command lines ---

pub const any_release = "--name any --reads 0-9 --writes 0-9"

// The command line of a participant that takes one turn.
pub fn in_turn(options: Str, turn: Str, program: Str) -> Text {
  "join shared {options} -- formatgate {turn} shared -- {program}"
}

pub fn upgrade_to(format: Int) -> Text { "upgrade shared --steps steps --to {format}" }

pub fn newcomer(reads: Str, want: Int) -> Text {
  "join shared --name new --reads {reads} --writes {reads} --want {want} --steps steps -- exit-7"
}

pub fn roll_back_to(format: Int) -> Text { "rollback shared --to {format}" }

pub fn save_to(path: Str) -> Text { "{roll_back_to(1)} --save-to {path}" }

// The formats from 1 up that are true here, as --reads takes them.
pub fn spelled(abilities: [Bool]) -> Text {
  listed = List
    .filled_by(abilities.size, at => at + 1)
    .filter(format => abilities[format - 1])
    .map(format => "{format}")
  if listed.is_empty() { "none" } else { listed.join(",") }
}

// --- What commands print ---

pub fn printed(stdout: Str) -> CommandResult { CommandResult { stdout } }

pub fn failed(exit_code: Int, message: Str) -> CommandResult {
  CommandResult { exit_code, stderr: "formatgate: {message}\n" }
}

pub fn stayed(exit_code: Int, lines: Str) -> CommandResult {
  CommandResult { exit_code, stdout: "stayed at format 3\n{lines}\n" }
}

pub fn saved_to(path: Str) -> Text {
  "rolled back from format 3 to 1\nsaved format 3 to {path}\nat format 1\n"
}

pub const locked_roster = "the roster is locked by another process, which may be suspended"

pub fn pid(process: HostProcess) -> Int { 4_000_000 + process.n }  // As the simulator numbers them.

// --- Looking at the folder ---

pub fn names_in(folder: Path) -> List<Text> {
  main_host().run_function(() => io.list_names(folder))
}

// What the working folder has gained. A simulated machine starts with a data/ of its own.
pub fn new_names() -> List<Text> {
  names_in(".").filter(name => name is not "data" | "shared" | "steps")
}

// The notes in out/, if that exists.
pub fn saved_notes() -> Text? {
  if not new_names().has("out") { return none }
  expect names_in("out") == ["notes"]
  read_file("out/notes")
}

pub fn format_on_disk() -> Int {
  (read_file("shared/current/format") else "").trim().to_int() else panic("it has a format")
}

pub fn kept_name(format: Int) -> Text {
  names = names_in("shared")
  copy (names.first_where(name => name.starts_with("kept-{format}-")) else panic("it's kept"))
}

// Whether the folder has anything but its three parts and older formats.
pub fn has_leftovers() -> Bool {
  var names = names_in("shared")
  for format in 0..format_on_disk() {
    if names.find_where(name => name.starts_with("kept-{format}-")) is some(at) {
      _ = names.remove(at)
    }
  }

  names != ["current", "participants", "turns"]
}

// Each file of the shared folder, with its contents.
pub fn files_of_folder() -> List<(Text, Text)> {
  entries = main_host().run_function(() => io.walk("shared", _ => true))
  entries
    .filter(entry => entry.stat.kind is :file)
    .map(entry => (copy entry.name, read_file("shared/{entry.name}") else panic("it was listed")))
}

// The format and the notes, as a participant sees them.
pub fn shown() -> Text {
  copy run_command(in_turn(any_release, "read", "show")).stdout.trim()
}

// The lines of status that aren't about a process, between commas.
pub fn folder_status() -> Text {
  lines = run_command("status shared").stdout.lines().map(line => copy line)
  lines.filter(line => not line.contains("pid ")).join(", ")
}

// The `folder_status` that `with_two_steps_taken` starts from.
pub const untouched = "format 3, kept: format 1, kept: format 2"

// --- Setting a scene ---

// shared/ is at format 1, its notes say "n", and steps/ leads as far as 3.
pub fn with_folder(scene: fn()) {
  on_machine(() => {
    expect run_command("init shared --format 1").exit_code == 0
    write_file("shared/current/data/notes", "n")
    for name in ["1-to-2", "2-to-3"] { write_file("steps/{name}", "") }
    scene()
  })
}

pub fn with_two_steps_taken(scene: fn()) {
  with_folder(() => {
    expect run_command(upgrade_to(3)).exit_code == 0
    scene()
  })
}

// Starts a command, and gives it a second to get going.
pub fn launch(line: Str) -> HostProcess {
  process = start_command(line)
  wait(1s)
  process
}

// Starts a participant that lives until it's killed.
pub fn start_member(options: Str) -> HostProcess {
  process = launch("join shared {options} -- stay")
  expect process.exit_code() is none
  process
}

// Holds the roster's lock until it's killed, as a gate that's suspended at the wrong moment would.
pub fn lock_roster() -> HostProcess {
  holder = start_command("", program: "lock-roster")
  wait(100ms)
  holder
}

pub fn append() -> CommandResult { run_command(in_turn(any_release, "write", "append")) }

pub fn remove_by_hand(path: Str) {
  main_host().run_function(() => io.remove_tree(system.any_path("shared/{path}")))
}

// An ID like those that the gate makes.
pub const some_id = "733dede8-2536-4196-a1e4-359c380bf600"
