// Runs the users' commands. Each gets a copy of the lock that it runs under, so killing the gate
// doesn't release a lock while something is still relying on it.
import exec { Exec }
import net
import sockets
import system
import tasks
import unix { SignalKind, Stderr, Terminal }
import ./badges { Badge }
import ./failure { Failure }
import ./locks

pub type Words = List<Text> where it.size > 0, "a command is needed, after --"

const passed_signals: List<SignalKind> = [:term, :hup, :int, :quit, :usr1, :usr2]

// Whatever a command in a turn leaves running gets this long to end, and is then killed, so that
// nothing can touch the data once the turn is over.
const leftover_time = 1s

// Whether a child that's started with these options gets a copy of this badge.
spec fn passes_on(options: exec.Start, badge: Badge) -> Bool {
  options.extra_fds is [lent] and locks.holds_badge(lent, badge)
}

// Runs a participant as a shell would, and returns its exit code.
pub fn run_participant(words: Words, badge: Badge, variables: [exec.EnvVar]) -> u8 {
  claim before exec.start(_, options) {
    passes_on(options, badge) and options.settings == variables
  }

  // It can outlive this gate and any that it runs under, so it holds their locks too.
  claim before exec.start(_, options) {
    last locks.inherited() returned found and match found {
      some(outer) => options.extra_fds is [lent] and locks.holds(lent, outer)
      none => true
    }
  }

  outer = locks.inherited()
  own = locks.lend(badge)
  lent = if outer is some(lock) { locks.bundle(own, lock) } else { own }
  supervise(words, :inherit, lent, variables)
}

// Returns the command's exit code, once it and all that it started have ended.
pub fn run_transaction(words: Words, badge: Badge, variables: [exec.EnvVar]) -> u8 {
  claim before exec.start(_, options) {
    passes_on(options, badge) and options.settings == variables and options.group is :tree(_)
  }

  claim if succeeds {
    last Exec.wait returned state and state is :exited(_) | :killed(_)
  }

  supervise(words, :tree(leftover_time), locks.lend(badge), variables)
}

// Standard error, for the output of steps. Make just one, since each keeps a descriptor open.
pub type Relay { stream: net.ConnId? }

pub fn Relay.new() -> Relay {
  Relay { stream: if Exec.standard_stream(:error) is :ok(stream) { stream } else { none } }
}

// Nobody may be reading, and that's no reason to give up. Only a stream's write can be canceled.
fn Relay.write(self, chunk: [u8]) {
  match @stream {
    some(stream) => _ = Net.write(stream, chunk)
    none => _ = Stderr.write(chunk)
  }
}

// Fails unless the step is a file that this user may execute.
pub fn check_step(program: Str) {
  exec.check_exists(exec.any_program(program)) catch cause {
    fail Failure { kind: :not_runnable, message: "the step {program} can't be run: {cause}" }
  }
}

// Runs an upgrade step in the folder `data`, and fails unless it did all of its work. Its output
// goes to standard error, to keep it out of the report. If the task is canceled, it's killed.
pub fn run_step(program: Str, data: Str, badge: Badge, variables: [exec.EnvVar], relay: Relay) {
  claim before exec.run_streaming(_, options) {
    passes_on(options, badge) and options.settings == variables and options.group is :tree(_)
  }

  claim before exec.run_streaming(command, options) {
    command == exec.any_program(program) and options.folder == system.any_path(data)
  }

  claim exec.run_streaming.calls.size <= 1
  claim if succeeds {
    last exec.run_streaming returned ran and ran.status == :exited(0) and ran.complete
  }

  lent = locks.lend(badge)
  options = exec.Start {
    error: :inherit,
    folder: system.any_path(data),
    group: :tree(leftover_time),
    extra_fds: [lent.id()],
    first_extra_fd: locks.descriptor,
    settings: variables,
  }

  ran = exec.run_streaming(exec.any_program(program), options, on_output: chunk => {
    relay.write(chunk)
  }) catch e {
    fail step_failure(program, "didn't finish: {e.reason}")
  }

  match ran.status {
    :exited(0) => if not ran.complete {
      fail step_failure(program, "left processes running, which were killed")
    }
    :exited(code) => fail step_failure(program, "exited with {code}")
    :killed(signal) => fail step_failure(program, "was killed by signal {signal}")
    else => panic("a run fails unless the child ended by itself")
  }
}

fn step_failure(program: Str, what: Str) -> Failure {
  Failure { kind: :cut_short, message: "the step {program} {what}" }
}

fn supervise(
  words: Words,
  group: exec.ProcessGroup,
  lent: net.Conn,
  variables: [exec.EnvVar],
) -> u8 {
  options = exec.Start {
    input: :inherit,
    output: :inherit,
    error: :inherit,
    group,
    passes_inherited_fds: true,
    extra_fds: [lent.id()],
    first_extra_fd: locks.descriptor,
    settings: variables,
  }

  sockets.receive_signals(passed_signals, signals => {
    child = start(words, options)
    Exec.defer_reaping(child, true)  // So that we can ask about leftovers after it has ended.
    code = wait_for_exit(child, is_tree: group is :tree(_), signals: signals)
    if code == 0 and Exec.killed_leftovers(child) {
      fail Failure {
        kind: :cut_short,
        message: "{words[0]} left processes running, which were killed",
      }
    }

    code
  })
}

// Passes signals on to the child meanwhile.
fn wait_for_exit(child: exec.Child, is_tree: Bool, signals: sockets.SignalQueue) -> u8 {
  // A terminal sends Ctrl-C to our whole group, so passing it on there would deliver it twice.
  shares_terminal = not is_tree and (Terminal.is_terminal(:input) or Terminal.is_terminal(:error))
  loop {
    (state, signal) = tasks.race(() => Exec.wait(child), () => signals.next())
    match state {
      :exited(code) => return u8(code)
      :killed(number) => return u8(128 + number)

      // A tree runs in the terminal's background, and would stay stopped with everyone behind it.
      :stopped(_) => if is_tree {
        fail Failure {
          kind: :cut_short,
          message: "a command in a turn can't use the terminal for input",
        }
      }
      :timed_out | :canceled => {}
      :closed | :malformed => panic("the child was lost")
    }

    if signal is some(kind) and not (shares_terminal and kind is :int | :quit) {
      _ = Exec.signal(child, kind, is_tree)  // If it has just ended, the next round sees that.
    }
  }
}

fn start(words: Words, options: exec.Start) -> exec.Child {
  match exec.start(exec.any_program(words[0], words[1..]), options) {
    :started(child) => child
    :not_runnable => fail Failure { kind: :not_runnable, message: "{words[0]} isn't a program" }
    :failed(cause) => fail Failure {
      kind: if cause is :missing { :not_found } else { :not_runnable },
      message: "can't run {words[0]}: {cause}",
    }
  }
}
