// Who is using a shared folder. Joining and changing the format both happen under the roster's
// lock, so neither can slip in between the other's check and its effect.
import io
import json { Json }
import unix { Process }
import ./badges { Badge }
import ./failure { Failure }
import ./participant { Participant }
import ./shared_folder { SharedFolder }

// A process ID is only for reports. It's a badge that says who's alive.
pub type Pid = Int where it > 0

pub data Member { pid: Pid, participant: Participant }

pub Member is Json { is_saved = true }

// Holds the lock until it's dropped. Keep it for a moment, and never while waiting for another.
pub type Roster { participants: io.Folder, held: io.Lock }

pub fn Roster.lock(folder: SharedFolder) -> Roster {
  participants = folder.root.subfolder("participants")
  held = participants.lock()
  Roster { participants, held }
}

pub fn Roster.living(self) -> List<Member> {
  badges.read_held<Member>(@participants).sorted_by(member => member.pid)
}

fn Roster.enroll(self, joiner: Participant) -> Badge {
  badges.issue(@participants, json.encode(Member { pid: Process.pid(), participant: joiner }))
}

// Registers a participant, who lives for as long as the badge does.
pub fn join(folder: SharedFolder, joiner: Participant) -> Badge {
  claim before Roster.enroll(_, enrolled) {
    last SharedFolder.format returned format and enrolled.reads.has(format)
  }

  roster = Roster.lock(folder)
  format = folder.format()
  if not joiner.may(:reading, format) {
    message = "{joiner.name} reads {joiner.reads}, and the folder is at format {format}"
    fail Failure { kind: :refused, message }
  }

  roster.enroll(joiner)
}
