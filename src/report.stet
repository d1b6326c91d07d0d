// The words of the gate's reports.
import unix { Process }
import ./roster { Member, Pid }

// A badge can outlast the process that took it, in a process that it started.
fn describe_process(name: Str, pid: Pid) -> Text {
  if Process.is_alive(pid) { "{name} (pid {pid})" } else { "{name} (left running by pid {pid})" }
}

pub fn describe_member(member: Member) -> Text {
  who = member.participant
  "{describe_process(who.name, member.pid)} reads {who.reads} and writes {who.writes}"
}
