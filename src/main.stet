// formatgate: reads the command line, runs the command and reports a failure.
import cli
import exec
import io
import system
import ./commands { Words }
import ./failure { Failure }
import ./formats { Format, Formats }
import ./participant { Name, Participant }
import ./report
import ./roster { Roster }
import ./shared_folder { SharedFolder }

// Lets old and new programs share a data folder, and upgrades its format when all can read it.
type Request =
  | init(folder: cli.File, Init)                  // set up a shared folder, unless that's been done
  | join(folder: cli.File, command: Words, Join)  // run a command as a participant
  | status(folder: cli.File)                      // show the format and the living participants

data Init {
  format: Format,  // the format that its data starts in
}

data Join {
  name: Name,                         // what reports call it, such as "notes 2.1"
  reads: Formats,                     // the formats that it can read, such as 1-3,5
  writes: Formats = Formats.empty(),  // the formats that it can write
}

Request is cli.Cli
Join is cli.Cli
Init is cli.Cli

fn init(path: Path, options: Init) -> u8 {
  is_new = shared_folder.create(path, options.format)
  format = SharedFolder.open(path).format()
  Console.print("{if is_new { "set up" } else { "already set up, and" }} at format {format}")
  0
}

fn join(folder: SharedFolder, command: Words, options: Join) -> u8 {
  joiner = Participant { name: options.name, reads: options.reads, writes: options.writes }
  badge = roster.join(folder, joiner)
  commands.run_participant(command, badge.file.handle, [
    exec.any_env("FORMATGATE_PARTICIPANT", badge.id),
  ])
}

fn status(folder: SharedFolder) -> u8 {
  locked = Roster.lock(folder)
  format = folder.format()
  living = locked.living()
  _ = take locked  // A slow reader of the output mustn't hold anyone up.

  Console.print("format {format}")
  for member in living {
    Console.print("participant: {report.describe_member(member)}")
  }

  0
}

fn run(request: Request) -> u8 {
  match request {
    :init(folder, options) => init(folder.path(), options)
    :join(folder, command, options) => join(SharedFolder.open(folder.path()), command, options)
    :status(folder) => status(SharedFolder.open(folder.path()))
  }
}

fn main() -> u8 {
  request = cli.read<Request>("formatgate") catch e { return cli.report(e) }
  run(request) catch e {
    problem = match e {
      Failure(known) => known
      io.Error(cause) => Failure { kind: :broken, message: cause.unquoted() }
    }

    io.report(problem.kind.exit_code, "formatgate: {system.unquoted_line(problem.message)}")
  }
}
