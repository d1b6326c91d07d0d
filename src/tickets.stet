// The order of turns. Everyone who wants one takes a ticket, and waits for the earlier tickets that
// it can't share the data with. So turns are fair, and a stream of readers can't keep anyone out.
import json { Json }
import ./participant { Access, Name, Pid }

pub data Ticket { number: Int, access: Access, name: Name, pid: Pid }

pub Ticket is Json { is_saved = true }

pub fn next_number(queue: [Ticket]) -> Int {
  claim every ticket in queue { ticket.number < result }

  (queue.map(ticket => ticket.number).max() else 0) + 1
}

pub fn Ticket.waits_for(self, other: Ticket) -> Bool {
  other.number < @number and (@access is :writing or other.access is :writing)
}

pub fn Ticket.has_turn(self, queue: [Ticket]) -> Bool { not queue.any(other => @waits_for(other)) }

// Only readers ever have their turns together.
pub proof fn a_writer_is_alone(queue: [Ticket], a: Ticket, b: Ticket) {
  require queue.has(a), queue.has(b), a.number != b.number
  claim if a.has_turn(queue) and b.has_turn(queue) { a.access is :reading and b.access is :reading }
}

// The queue can't jam, and nobody is overtaken by a later ticket.
pub proof fn the_earliest_has_its_turn(queue: [Ticket], first: Ticket) {
  require every ticket in queue { first.number <= ticket.number }
  claim first.has_turn(queue)
}
