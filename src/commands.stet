// Runs the users' commands. Each gets a copy of the lock that it runs under, so killing the gate
// doesn't release a lock while something is still relying on it.
import exec { Exec }
import net
import sockets
import system
import tasks
import unix { SignalKind, Terminal }
import ./failure { Failure }

pub type Words = List<Text> where it.size > 0, "a command is needed, after --"

// Just above the descriptors that a shell script names, and could close by accident. A child gets
// no inherited ones below this, so it's no higher: the shell's <(command) has to get through.
const lock_descriptor = 10

const stop_signals: List<SignalKind> = [:term, :hup, :int, :quit, :usr1, :usr2]

// Runs a participant as a shell would, and returns its exit code.
pub fn run_participant(words: Words, badge: system.OpenFile, variables: [exec.EnvVar]) -> u8 {
  lent = lend(badge)
  options = exec.Start {
    input: :inherit,
    output: :inherit,
    error: :inherit,
    group: :inherit,
    passes_inherited_fds: true,
    extra_fds: [lent.id()],
    first_extra_fd: lock_descriptor,
    settings: variables,
  }

  // A terminal sends these to the whole group, so passing them on would deliver them twice.
  has_terminal = Terminal.is_terminal(:input) or Terminal.is_terminal(:error)
  sockets.receive_signals(stop_signals, signals => {
    child = start(words, options)
    loop {
      (end, signal) = tasks.race(() => exec.wait_for_end(child), () => signals.next())
      match end {
        :exited(code) => return u8(code)
        :killed(number) => return u8(128 + number)
        :gone => panic("only this loop waits for the child")
        :timed_out => {}
      }

      if signal is some(kind) and not (has_terminal and kind is :int | :quit) {
        _ = Exec.signal(child, kind, false)  // If it has just ended, the next round sees that.
      }
    }
  })
}

fn lend(lock: system.OpenFile) -> net.Conn {
  match Exec.from_file(lock, 0) {
    :ok(copied) => copied
    :failed(cause) => fail Failure { kind: :broken, message: "can't pass on a lock: {cause}" }
  }
}

fn start(words: Words, options: exec.Start) -> exec.Child {
  match exec.start(exec.any_program(words[0], words[1..]), options) {
    :started(child) => child
    :not_runnable => fail Failure { kind: :not_runnable, message: "{words[0]} isn't a program" }
    :failed(cause) => fail Failure {
      kind: if cause is :missing { :not_found } else { :not_runnable },
      message: "can't run {words[0]}: {cause}",
    }
  }
}
