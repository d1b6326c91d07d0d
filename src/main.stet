// formatgate: reads the command line, runs the command and reports a failure.
import cli
import io
import system
import ./failure { Failure }
import ./formats { Format }
import ./shared_folder { SharedFolder }

// Lets old and new programs share a data folder, and upgrades its format when all can read it.
type Request =
  | init(folder: cli.File, Init)  // set up a shared folder, unless that's been done
  | status(folder: cli.File)      // show the format

data Init {
  format: Format,  // the format that its data starts in
}

Request is cli.Cli
Init is cli.Cli

fn init(path: Path, options: Init) -> u8 {
  is_new = shared_folder.create(path, options.format)
  format = SharedFolder.open(path).format()
  Console.print("{if is_new { "set up" } else { "already set up, and" }} at format {format}")
  0
}

fn status(folder: SharedFolder) -> u8 {
  Console.print("format {folder.format()}")
  0
}

fn run(request: Request) -> u8 {
  match request {
    :init(folder, options) => init(folder.path(), options)
    :status(folder) => status(SharedFolder.open(folder.path()))
  }
}

fn main() -> u8 {
  request = cli.read<Request>("formatgate") catch e { return cli.report(e) }
  run(request) catch e {
    problem = match e {
      Failure(known) => known
      io.Error(cause) => Failure { kind: :broken, message: cause.unquoted() }
    }

    io.report(problem.kind.exit_code, "formatgate: {system.unquoted_line(problem.message)}")
  }
}
