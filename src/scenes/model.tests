// The whole program against a plain model of the spec, which shares no code with it.
import server/scenarios { HostProcess, power_loss, read_file, run_command, wait }
import ./helpers {
  folder_status, has_leftovers, in_turn, launch, new_names, pid, printed, roll_back_to, shown,
  spelled, upgrade_to, with_folder,
}

// Which of the formats 1, 2 and 3 a release can handle, so that every kind of gap comes up.
type Abilities = [Bool; 3]
type Target = Int where 1 <= it <= 3

type SavePath = no_save | new_path | taken_path

type Event =
  | arrive(reads: Abilities)
  | kill_oldest
  | upgrade(to: Target)
  | read(reads: Abilities)
  | write(reads: Abilities, writes: Abilities)
  | cut_power
  | roll_back(to: Target, discards_writes: Bool, save: SavePath)
  | resume
  | forget(before: Target)

type Events = List<Event> where it.size <= 12

const all_formats: Abilities = [true, true, true]

const moves: List<Event> = [
  :upgrade(2),
  :upgrade(3),
  :write(all_formats, all_formats),
  :roll_back(1, false, :no_save),
  :roll_back(2, false, :no_save),
  :roll_back(2, true, :no_save),
  :roll_back(1, false, :new_path),
  :roll_back(1, true, :new_path),
  :roll_back(2, false, :new_path),
  :roll_back(2, true, :taken_path),
  :resume,
  :forget(2),
  :cut_power,
]

type Moves = List<u8> where it.size <= 16

// Each write turn adds a "w" to the notes, so going back loses one just if there are fewer there.
fn check_against_model(events: [Event]) {
  with_folder(() => {
    var format = 1, notes = "n", living = List<(HostProcess, Abilities)>()
    var kept_notes = Map<Int, Text>(), is_held = false, saved = List<Text>()
    for event in events {
      match event {
        :arrive(reads) => {
          process = launch("join shared --name member --reads {spelled(reads)} -- stay")
          expect process.exit_code() == if reads[format - 1] { none } else { 120 }
          if reads[format - 1] { living.push((process, reads)) }
        }
        :kill_oldest => if not living.is_empty() {
          living.remove(0).0.signal(:kill)
          wait(1s)
        }
        :upgrade(to) => {
          while not is_held and format < to and living.all(((_, reads)) => reads[format]) {
            kept_notes[format] = notes
            format += 1
            notes.add("{format}")
          }

          result = run_command(upgrade_to(to))
          expect result.exit_code == if format < to { 120 } else { 0 }
          expect result.stdout.contains("at format {format}")
          for (process, reads) in living {
            is_blamed = result.stdout.contains("blocked: member (pid {pid(process)})")
            expect is_blamed == (not is_held and format < to and not reads[format])
          }

          expect result.stdout.contains("failed: held by a rollback") == (is_held and format < to)
        }
        :read(reads) => {
          result = run_command(in_turn("--name reader --reads {spelled(reads)}", "read", "exit-7"))
          expect result.exit_code == if reads[format - 1] { 7 } else { 120 }
        }
        :write(reads, writes) => {
          options = "--name writer --reads {spelled(reads)} --writes {spelled(writes)}"
          may_write = reads[format - 1] and writes[format - 1]
          result = run_command(in_turn(options, "write", "append"))
          expect result.exit_code == if may_write { 0 } else { 120 }
          if may_write { notes.add("w") }
        }
        :cut_power => {
          power_loss()
          living.clear()
        }
        :roll_back(to, discards_writes, save) => {
          option = if discards_writes { " --discard-writes" } else { "" }
          path = if save is :taken_path { "steps" } else { "out-{saved.size}" }
          saving = if save is :no_save { "" } else { " --save-to {path}" }
          result = run_command("{roll_back_to(to)}{option}{saving}")
          (exit_code, start) = match kept_notes.get(to) {
            _ if to == format => (0, "at format {to}\n")
            none => (127, "stayed at format {format}\nfailed: format {to} isn't kept\n")
            some(_) if living.any(((_, reads)) => not reads[to - 1]) =>
              (120, "stayed at format {format}\nblocked: ")
            some(earlier)
              if earlier.count("w") < kept_notes[format - 1].count("w") and not discards_writes =>
                (120, "stayed at format {format}\nfailed: written since format {to} was kept\n")
            some(_) if save is :taken_path =>
              (125, "stayed at format {format}\nfailed: can't save to {path}: ")
            some(_) if save is :new_path => (
              0,
              "rolled back from format {format} to {to}\nsaved format {format} to {path}\nat format {to}\n",
            )
            some(earlier) if earlier.count("w") < notes.count("w") and not discards_writes =>
              (120, "stayed at format {format}\nfailed: written since format {to} was kept\n")
            some(_) => (0, "rolled back from format {format} to {to}\nat format {to}\n")
          }

          expect result.exit_code == exit_code and result.stdout.starts_with(start)
          if exit_code == 0 and kept_notes.get(to) is some(earlier) {
            if save is :new_path { saved.push(notes) }
            notes = copy earlier
            format = to
            is_held = true
            kept_notes.retain((older, _) => older < to)
          }
        }
        :resume => {
          expect run_command("resume shared") == printed("resumed at format {format}\n")
          is_held = false
        }
        :forget(before) => {
          gone = kept_notes.keys().filter(older => older < before)
          expect run_command("forget shared --before {before}")
            == printed(gone.map(older => "forgot format {older}\n").join(""))
          kept_notes.retain((older, _) => older >= before)
        }
      }

      var listed = "format {format}{if is_held { ", held by a rollback" } else { "" }}"
      for older, earlier in kept_notes {
        listed.add(", kept: format {older}")
        if earlier.count("w") < notes.count("w") { listed.add(" (written since)") }
      }

      expect shown() == "{format}: {notes}" and folder_status() == listed and not has_leftovers()
      expect new_names().size == saved.size
      for at, replaced in saved { expect read_file("out-{at}/notes") == replaced }
    }
  })
}

test "the gate agrees with a plain reading of the spec" (events: Events) with scenarios {
  set_time_limit(300s)
  check_against_model(events)
}

// With nobody in the way, far more of the runs go back and forth.
test "the gate agrees with it too as the format goes back and forth" (picks: Moves) with scenarios {
  set_time_limit(300s)
  check_against_model(picks.map(pick => moves[Int(pick) % moves.size]))
}
