// The words of the gate's reports.
import unix { Process }
import ./participant { Pid }
import ./roster { Member }
import ./tickets { Ticket }

// A badge can outlast the process that took it, in a process that it started.
fn describe_process(name: Str, pid: Pid) -> Text {
  if Process.is_alive(pid) { "{name} (pid {pid})" } else { "{name} (left running by pid {pid})" }
}

pub fn describe_member(member: Member) -> Text {
  who = member.participant
  "{describe_process(who.name, member.pid)} reads {who.reads} and writes {who.writes}"
}

pub fn describe_ticket(ticket: Ticket, queue: [Ticket]) -> Text {
  state = if ticket.has_turn(queue) { "is" } else { "is waiting to start" }
  "{describe_process(ticket.name, ticket.pid)} {state} {ticket.access.name}"
}

// Describes everyone who is ahead of a ticket.
pub fn describe_wait(ticket: Ticket, queue: [Ticket]) -> Text {
  queue
    .filter(other => other.number < ticket.number)
    .map(other => describe_ticket(other, queue))
    .join(", ")
}
