// Who is using a shared folder. Joining and changing the format both happen under the roster's
// lock, so neither can slip in between the other's check and its effect.
import io
import json { Json }
import unix { Process }
import ./badges { Badge }
import ./failure { Failure }
import ./formats { Format }
import ./participant { Access, Name, Participant, Pid }
import ./shared_folder { SharedFolder }
import ./tickets { Ticket }

pub data Member { pid: Pid, participant: Participant }

pub Member is Json { is_saved = true }

// Holds the lock until it's dropped. Keep it for a moment, and never while waiting for another.
// It can't be copied, so if two calls are given the same Roster, the lock is held between them.
pub type Roster {
  pub readonly folder: read SharedFolder,
  participants: io.Folder,
  turns: io.Folder,
  held: io.Lock,
}

// Fails as `locked` if someone else holds it for all of `wait`.
pub fn Roster.lock(folder: SharedFolder, wait: Duration) -> Roster {
  claim if succeeds {
    result.folder == folder
      and SharedFolder.lock_roster(folder) returned _
      and (any SharedFolder.lock_roster(_, _) returned lock { lock == result.held })
      and folder.has_opened("participants", result.participants)
      and folder.has_opened("turns", result.turns)
  }

  held = folder.lock_roster(wait)
  Roster {
    folder,
    participants: folder.root.subfolder("participants"),
    turns: folder.root.subfolder("turns"),
    held,
  }
}

pub fn Roster.format(self) -> Format {
  claim if succeeds {
    last SharedFolder.format(@folder) returned now and result == now
  }

  @folder.format()
}

pub fn Roster.living(self) -> List<Member> {
  claim if succeeds {
    last badges.read_held<Member>(@participants) returned held
      and is_permutation(result, held.map(entry => entry.1))
  }

  badges.read_held<Member>(@participants)
    .map(((_, member)) => member)
    .sorted_by(member => member.pid)
}

pub fn Roster.find(self, id: Str) -> Member? {
  claim if succeeds {
    match result {
      some(member) => badges.is_held(@participants, id) returned true
        and badges.read<Member>(@participants, id) returned member
      none => badges.is_held(@participants, id) returned false
    }
  }

  if badges.is_held(@participants, id) { badges.read<Member>(@participants, id) } else { none }
}

fn Roster.enroll(self, joiner: Participant) -> Badge {
  claim before badges.issue(rack, contents) {
    rack == @participants and any member: Member {
      json.spells(contents, member) and member.participant == joiner
    }
  }

  claim if succeeds {
    any badges.issue(_, _) returned badge { badge == result }
  }

  badges.issue(@participants, json.encode(Member { pid: Process.pid(), participant: joiner }))
}

// Registers a participant, who lives for as long as the badge does.
pub fn join(folder: SharedFolder, joiner: Participant) -> Badge {
  // The format is read under the same lock as the badge is issued under.
  claim before Roster.enroll(locked, enrolled) {
    locked.folder == folder
      and enrolled == joiner
      and last Roster.format(locked) returned format
      and joiner.reads.has(format)
  }

  claim if succeeds {
    any Roster.enroll(_, _) returned badge { badge == result }
  }

  // Whoever can read the format is enrolled.
  claim Roster.enroll called
    or every Roster.format(_) returned format { not joiner.reads.has(format) }

  roster = Roster.lock(folder, forever)
  format = roster.format()
  if not joiner.may(:reading, format) {
    message = "{joiner.name} reads {joiner.reads}, and the folder is at format {format}"
    fail Failure { kind: :refused, message }
  }

  roster.enroll(joiner)
}

// A place in the queue for turns. `waits_for` has the badges that have to be released first.
pub data Place { badge: Badge, ticket: Ticket, waits_for: List<Text> }

fn Roster.queued(self) -> List<(Text, Ticket)> {
  claim if succeeds {
    last badges.read_held<Ticket>(@turns) returned held and is_permutation(result, held)
  }

  badges.read_held<Ticket>(@turns).sorted_by(((_, ticket)) => ticket.number)
}

// Returns the tickets of those who have a turn or want one, earliest first.
pub fn Roster.queue(self) -> List<Ticket> {
  claim if succeeds {
    last Roster.queued(self) returned found and result == found.map(entry => entry.1)
  }

  @queued().map(((_, ticket)) => ticket)
}

pub fn Roster.is_queued(self, id: Str) -> Bool { badges.is_held(@turns, id) }

pub fn Roster.enqueue(self, name: Name, access: Access) -> Place {
  // It goes behind everyone who was found, and waits for each of them unless both only read.
  claim if succeeds {
    result.ticket.access == access
      and last Roster.queued(self) returned found
      and every entry in found {
        entry.1.number < result.ticket.number
          and (result.waits_for.has(entry.0) or (access is :reading and entry.1.access is :reading))
      }
  }

  // Those who come later will find this very ticket.
  claim if succeeds {
    any badges.issue(rack, contents) returned badge {
      rack == @turns and badge == result.badge and json.spells(contents, result.ticket)
    }
  }

  earlier = @queued()
  number = tickets.next_number(earlier.map(((_, other)) => other))
  ticket = Ticket { number, access, name, pid: Process.pid() }
  waits_for = earlier.filter(((_, other)) => ticket.waits_for(other)).map(((id, _)) => id)
  Place { badge: badges.issue(@turns, json.encode(ticket)), ticket, waits_for }
}

// What a participant wrote on its badge is what the others read there.
pub proof fn a_member_reads_back(member: Member) {
  claim json.try_decode<Member>(json.encode(member)) == member
}

pub proof fn a_ticket_reads_back(ticket: Ticket) {
  claim json.try_decode<Ticket>(json.encode(ticket)) == ticket
}
