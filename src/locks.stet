// How a command is given the locks that it runs under. They all go in one descriptor, so that its
// others are its own.
import exec { Exec }
import io
import net
import sockets { Sockets }
import system { Setting }
import ./badges { Badge }
import ./failure { Failure }

// Just above the descriptors that a shell script names, and could close by accident. A child gets
// no inherited ones below this, so it's no higher: the shell's <(command) has to get through.
pub const descriptor = 10
const descriptor_name: Setting = "10"

// Whether whoever has `lent` holds this badge.
pub spec fn holds_badge(lent: net.ConnId, badge: Badge) -> Bool {
  any Exec.from_file(file, _) returned :ok(copied) {
    file == badge.file.handle and (lent == copied.id() or holds(lent, copied))
  }
}

// Whether `lock` has been sent to the socket `lent`.
pub spec fn holds(lent: net.ConnId, lock: net.Conn) -> Bool {
  any Sockets.pair() returned :ok(sender, receiver) {
    lent == receiver.id()
      and any Sockets.send_descriptors(over, _, sent) returned :sent {
        over == sender and sent.has(:stream(lock.id()))
      }
  }
}

pub fn lend(badge: Badge) -> net.Conn {
  match Exec.from_file(badge.file.handle, 0) {
    :ok(copied) => copied
    :failed(cause) => fail cannot_pass_on("{cause}")
  }
}

// Returns the lock that this process was given, if another gate's command started it. Dropping
// that closes the descriptor.
pub fn inherited() -> net.Conn? {
  if not may_have_inherited() { return none }
  match Exec.inherited(descriptor_name) {
    :ok(lock) => lock
    :failed(:closed | :invalid) => none
    :failed(cause) => fail cannot_pass_on("{cause}")
  }
}

// The descriptor may be the caller's own, which a command mustn't keep open. The environment may
// have been cleared, so a badge or a bundle is also known by what the kernel says of it.
fn may_have_inherited() -> Bool {
  if Env.get("FORMATGATE_PARTICIPANT") is not none { return true }

  // If there's no telling, it's safer to pass it on.
  details = io.read_text("/proc/self/fdinfo/{descriptor_name}") catch _ { return true }
  is_read_only = details.lines().any(line => line.starts_with("flags:") and line.ends_with("0"))
  (is_read_only and details.contains("FLOCK")) or details.contains("scm_fds: 2")
}

// Returns one descriptor that holds both locks. It's a socket to which they've been sent, and the
// kernel keeps them open until that's read or its last copy is closed.
pub fn bundle(first: net.Conn, second: net.Conn) -> net.Conn {
  (sender, receiver) = match Sockets.pair() {
    :ok(one, other) => (one, other)
    :failed(cause) => fail cannot_pass_on("{cause}")
  }

  match Sockets.send_descriptors(sender, [0], [:stream(first.id()), :stream(second.id())]) {
    :sent => receiver
    :failed(cause) => fail cannot_pass_on("{cause}")
    else => fail cannot_pass_on("it couldn't be sent")
  }
}

fn cannot_pass_on(reason: Str) -> Failure {
  Failure { kind: :broken, message: "can't pass on a lock: {reason}" }
}
