// A model of all the processes at one shared folder, for the rules that no single process can show.
// The program doesn't use it. Its methods are the moves that processes make, in any order and any
// number, and the claims on World are proved to hold after all of them.
//
// Each move names the functions whose claims say that the real code keeps to it. Nothing checks
// that match, so change the move when those claims change. A move is one indivisible event only if
// the real one is made under the roster's lock, or touches nothing that others can change.
import ./formats { Format }
import ./participant { Access, Participant }
import ./tickets { Ticket }

// current/, or a draft. `steps` has the target of each step that has had its effect on the data.
data Contents { format: Format, steps: List<Format> }

type Stage = waiting | in_turn | chosen(to: Format) | drafted(Contents)

data Holder { ticket: Ticket, stage: Stage }

spec fn has_each_step_once(contents: Contents, first: Format) -> Bool {
  contents.format == first + contents.steps.size
    and every at, to in contents.steps { to == first + at + 1 }
}

// `on_disk` is what a power cut would leave.
pub type World {
  first: Format,
  current: Contents,
  on_disk: Contents,
  living: List<Participant> = [],
  queue: List<Holder> = [],
}
  // Each step up to the folder's format has taken effect once and in order, and no other has.
  claim has_each_step_once(@current, @first) and has_each_step_once(@on_disk, @first)

  // Everyone who is alive can read the folder.
  claim every member in @living { member.reads.has(@current.format) }

  // Tickets are in order, and a turn has begun only if it and all those ahead of it are reads.
  claim every later in 0..@queue.size {
    every earlier in 0..later {
      @queue[earlier].ticket.number < @queue[later].ticket.number
        and (@queue[later].stage is :waiting
          or (@queue[earlier].ticket.access is :reading
            and @queue[later].ticket.access is :reading))
    }
  }

  // No newcomer is at work on a step that a rival has taken meanwhile.
  claim every holder in @queue {
    match holder.stage {
      :waiting | :in_turn => true
      :chosen(to) => holder.ticket.access is :writing and to == @current.format + 1
      :drafted(draft) => holder.ticket.access is :writing
        and draft.format == @current.format + 1
        and has_each_step_once(draft, @first)
    }
  }

pub fn World.new(first: Format) -> World {
  contents = Contents { format: first, steps: [] }
  World { first, current: contents, on_disk: contents }
}

// roster.join
pub fn World.join(edit self, joiner: Participant) {
  if joiner.reads.has(@current.format) { @living.push(joiner) }
}

pub fn World.end_participant(edit self, at: Size) {
  if at < @living.size { _ = @living.remove(at) }
}

fn World.tickets(self) -> List<Ticket> { @queue.map(holder => holder.ticket) }

// Roster.enqueue
pub fn World.enqueue(edit self, access: Access) {
  ticket = Ticket { number: tickets.next_number(@tickets()), access, name: "someone", pid: 1 }
  @queue.push(Holder { ticket, stage: :waiting })
}

// turns.obtain
pub fn World.begin_turn(edit self, at: Size) {
  if at < @queue.size and @queue[at].stage is :waiting and @queue[at].ticket.has_turn(@tickets()) {
    @queue[at].stage = :in_turn
  }
}

// upgrades.advance and next_step
pub fn World.choose_step(edit self, at: Size) {
  if at < @queue.size and @queue[at].stage is :in_turn and @queue[at].ticket.access is :writing {
    @queue[at].stage = :chosen(@current.format + 1)
  }
}

// upgrades.take_step. It copies whatever current/ holds by now, and doesn't look at its format.
pub fn World.run_step(edit self, at: Size) {
  if at < @queue.size and @queue[at].stage is :chosen(to) {
    @queue[at].stage = :drafted(Contents { format: to, steps: @current.steps + [to] })
  }
}

// upgrades.publish, which doesn't look at the format that it replaces either.
pub fn World.publish(edit self, at: Size) {
  if at >= @queue.size { return }
  :drafted(draft) = @queue[at].stage else return
  if @living.all(member => member.reads.has(draft.format)) {
    @current = draft
    @queue[at].stage = :in_turn
  }
}

// A process finishes, fails, gives up or is killed, at any stage.
pub fn World.leave_queue(edit self, at: Size) {
  if at < @queue.size { _ = @queue.remove(at) }
}

// drafts.settle, or the kernel in its own time.
pub fn World.sync(edit self) { @on_disk = @current }

pub fn World.cut_power(edit self) {
  @current = @on_disk
  @living.clear()
  @queue.clear()
}
