// What a participant declares, and what follows from that. Nothing here uses a port.
import json { Json }
import ./formats { Format, Formats }

// A name is printed in other processes' reports, so it can't pose as a line of one.
pub type Name = Text where is_name(it), "has to be some text with no control characters"

fn is_name(text: Str) -> Bool {
  not text.is_empty() and text.char_list().all(c => not c.is_unsafe_to_print() and c >= ' ')
}

// A process ID is only for reports. It's a badge that says who's alive.
pub type Pid = Int where it > 0

pub data Participant { name: Name, reads: Formats, writes: Formats }

pub Participant is Json

pub type Access = reading | writing

pub Access is Json

pub fn Participant.may(self, access: Access, format: Format) -> Bool {
  claim if access is :reading { result == @reads.has(format) }
  claim if access is :writing { result == (@reads.has(format) and @writes.has(format)) }

  @reads.has(format) and (access is :reading or @writes.has(format))
}
