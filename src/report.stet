// The words of the gate's reports.
import unix { Process }
import ./formats { Format }
import ./history { History }
import ./outcomes { Outcome }
import ./participant { Pid }
import ./rollbacks { RolledBack, Target }
import ./roster { Member }
import ./tickets { Ticket }
import ./upgrades { Upgraded }

// A badge can outlast the process that took it, in a process that it started.
fn describe_process(name: Str, pid: Pid) -> Text {
  if Process.is_alive(pid) { "{name} (pid {pid})" } else { "{name} (left running by pid {pid})" }
}

pub fn describe_member(member: Member) -> Text {
  who = member.participant
  "{describe_process(who.name, member.pid)} reads {who.reads} and writes {who.writes}"
}

pub fn describe_ticket(ticket: Ticket, queue: [Ticket]) -> Text {
  state = if ticket.has_turn(queue) { "is" } else { "is waiting to start" }
  "{describe_process(ticket.name, ticket.pid)} {state} {ticket.access.name}"
}

// Describes everyone who is ahead of a ticket.
pub fn describe_wait(ticket: Ticket, queue: [Ticket]) -> Text {
  queue
    .filter(other => other.number < ticket.number)
    .map(other => describe_ticket(other, queue))
    .join(", ")
}

pub fn describe_history(past: History) -> List<Text> {
  var lines = List<Text>()
  if past.is_held { lines.push("held by a rollback") }
  oldest_lossless = past.oldest_lossless(is_current_saved: false)
  for entry in past.whole {
    warning = if entry.format < oldest_lossless { " (written since)" } else { "" }
    lines.push("kept: format {entry.format}{warning}")
  }

  lines
}

// Says how far an upgrade got, what stopped it, and who can no longer write.
pub fn describe_upgrade(upgraded: Upgraded, goal: Format) -> List<Text> {
  outcome = upgraded.outcome
  var lines = upgraded.made.map(format => "upgraded from format {format - 1} to {format}")
  lines.push(
    if outcome.format < goal {
      "stopped at format {outcome.format}, short of {goal}"
    } else {
      "at format {outcome.format}"
    }
  )

  lines + describe_outcome(outcome)
}

// Says whether a rollback went back, what stopped it, and who can no longer write.
pub fn describe_rollback(rolled: RolledBack, target: Target) -> List<Text> {
  goal = target.format
  outcome = rolled.outcome
  var lines = List<Text>()
  if rolled.from is some(from) {
    lines.push("rolled back from format {from} to {goal}")
    if target.save_to is some(path) { lines.push("saved format {from} to {Str(path)}") }
  }

  has_stayed = rolled.from is none and not outcome.obstacles.is_empty() and outcome.format != goal
  lines.push("{if has_stayed { "stayed at" } else { "at" }} format {outcome.format}")
  lines + describe_outcome(outcome)
}

// The lines that follow a report's format.
fn describe_outcome(outcome: Outcome) -> List<Text> {
  var lines = List<Text>()
  for obstacle in outcome.obstacles {
    match obstacle {
      :blocked(blocked) => for member in blocked.by {
        lines.push("blocked: {describe_member(member)}")
      }
      :failed(problem) => lines.push("failed: {problem.message}")
      :interrupted(signal) => lines.push("failed: ended by signal {signal.number}")
    }
  }

  for member in outcome.read_only { lines.push("read-only: {describe_member(member)}") }
  lines
}
