// A model of all the processes at one shared folder, for the rules that no single process can show.
// The program doesn't use it. Its methods are the moves that processes make, in any order and any
// number, and the claims on World are proved to hold after all of them.
//
// Each move names the functions whose claims say that the real code keeps to it. Nothing checks
// that match, so change the move when those claims change. A move is one indivisible event only if
// the real one is made under the roster's lock, or touches nothing that others can change.
import ./formats { Format }
import ./participant { Access, Participant }
import ./tickets { Ticket }

// current/, a draft or a kept format. `steps` has the target of each step that has had its effect
// on the data, and `writes` counts the write turns that have. The gate can't see either. It does
// see `is_written`, which is what the marks say.
pub data Contents {
  format: Format,
  steps: List<Format>,
  writes: Size = 0,
  is_written: Bool = false,
  is_held: Bool = false,
}

type Stage = waiting | in_turn | chosen(to: Format) | drafted(Contents) | saved(Contents)

data Holder { ticket: Ticket, stage: Stage }

spec fn has_each_step_once(contents: Contents, first: Format) -> Bool {
  contents.format == first + contents.steps.size
    and every at, to in contents.steps { to == first + at + 1 }
}

// Whether each format from `oldest` up to the current one is kept, as its own steps left it, and
// lacks a later one's write turn only if one of the later ones is marked.
spec fn can_go_back(current: Contents, kept: [Contents], first: Format, oldest: Format) -> Bool {
  current.format == oldest + kept.size
    and (every at, earlier in kept {
      earlier.format == oldest + at and has_each_step_once(earlier, first)
    })
    and (every at in 1..kept.size {
      kept[at].is_written or kept[at].writes == kept[at - 1].writes
    })
    and (kept.size == 0 or current.is_written or current.writes == kept[kept.size - 1].writes)
}

// `on_disk` and `kept_on_disk` are what a power cut would leave. Formats below `oldest` have been
// forgotten.
pub type World {
  first: Format,
  current: Contents,
  on_disk: Contents,
  oldest: Format,
  kept: List<Contents> = [],
  kept_on_disk: List<Contents> = [],
  living: List<Participant> = [],
  queue: List<Holder> = [],
}
  // Each step up to the folder's format has taken effect once and in order, and no other has.
  claim has_each_step_once(@current, @first) and has_each_step_once(@on_disk, @first)

  // A published step can be undone until its format is forgotten.
  claim can_go_back(@current, @kept, @first, @oldest)
    and can_go_back(@on_disk, @kept_on_disk, @first, @oldest)

  // Everyone who is alive can read the folder.
  claim every member in @living { member.reads.has(@current.format) }

  // Tickets are in order, and a turn has begun only if it and all those ahead of it are reads.
  claim every later in 0..@queue.size {
    every earlier in 0..later {
      @queue[earlier].ticket.number < @queue[later].ticket.number
        and (@queue[later].stage is :waiting
          or (@queue[earlier].ticket.access is :reading
            and @queue[later].ticket.access is :reading))
    }
  }

  // No newcomer is at work on a step that a rival has taken meanwhile, or on a held folder, and
  // no rollback has a save that's out of date.
  claim every holder in @queue {
    match holder.stage {
      :waiting | :in_turn => true
      :chosen(to) =>
        holder.ticket.access is :writing and to == @current.format + 1 and not @current.is_held
      :drafted(draft) => holder.ticket.access is :writing
        and draft.format == @current.format + 1
        and has_each_step_once(draft, @first)
        and draft.writes == @current.writes
        and not @current.is_held
      :saved(save) => holder.ticket.access is :writing and save == @current
    }
  }

pub fn World.new(first: Format) -> World {
  contents = Contents { format: first, steps: [] }
  World { first, current: contents, on_disk: contents, oldest: first }
}

// roster.join
pub fn World.join(edit self, joiner: Participant) {
  if joiner.reads.has(@current.format) { @living.push(joiner) }
}

pub fn World.end_participant(edit self, at: Size) {
  if at < @living.size { _ = @living.remove(at) }
}

fn World.tickets(self) -> List<Ticket> { @queue.map(holder => holder.ticket) }

// Roster.enqueue
pub fn World.enqueue(edit self, access: Access) {
  ticket = Ticket { number: tickets.next_number(@tickets()), access, name: "someone", pid: 1 }
  @queue.push(Holder { ticket, stage: :waiting })
}

// turns.obtain
pub fn World.begin_turn(edit self, at: Size) {
  if at < @queue.size and @queue[at].stage is :waiting and @queue[at].ticket.has_turn(@tickets()) {
    @queue[at].stage = :in_turn
  }
}

fn World.has_quiet_turn(self, at: Size) -> Bool {
  at < @queue.size and @queue[at].stage is :in_turn and @queue[at].ticket.access is :writing
}

// turns.transact and marks.record_write
pub fn World.write(edit self, at: Size) {
  if not @has_quiet_turn(at) { return }
  @current = Contents { ..@current, writes: @current.writes + 1, is_written: true }
  @sync()
}

// upgrades.advance and next_step
pub fn World.choose_step(edit self, at: Size) {
  if @has_quiet_turn(at) and not @current.is_held {
    @queue[at].stage = :chosen(@current.format + 1)
  }
}

// upgrades.take_step. It copies whatever current/ holds by now, and doesn't look at its format.
pub fn World.run_step(edit self, at: Size) {
  if at < @queue.size and @queue[at].stage is :chosen(to) {
    @queue[at].stage =
      :drafted(Contents { format: to, steps: @current.steps + [to], writes: @current.writes })
  }
}

// upgrades.publish, which doesn't look at the format that it replaces either.
pub fn World.publish(edit self, at: Size) {
  claim if old @current.is_held { @current == old @current }

  if at >= @queue.size { return }
  :drafted(draft) = @queue[at].stage else return
  if @living.all(member => member.reads.has(draft.format)) {
    @kept.push(@current)
    @current = draft
    @queue[at].stage = :in_turn
  }
}

// saves.make
pub fn World.save(edit self, at: Size) {
  if @has_quiet_turn(at) { @queue[at].stage = :saved(@current) }
}

// rollbacks.put_back and rollbacks.recall. Returns the save that it put in place, if it had made
// one.
pub fn World.roll_back(edit self, at: Size, to: Format, discards_writes: Bool) -> Contents? {
  claim discards_writes or @current.writes == old @current.writes or result is not none
  claim @current == old @current or (@current.format == to and @current.is_held)

  // A later step may have damaged a write, so no save stands in for a kept format that has one.
  claim discards_writes or every deleted in @kept.size..(old @kept).size {
    (old @kept)[deleted].writes == @current.writes
  }

  // A save has just what was replaced, and a rollback that's refused leaves none.
  claim if result is some(save) { save == old @current and @current.format < save.format }

  if at >= @queue.size or not (@oldest <= to < @current.format) { return none }
  save: Contents? = if @queue[at].stage is :saved(made) { made } else { none }
  if save is none and not @has_quiet_turn(at) { return none }
  if not @living.all(member => member.reads.has(to)) { return none }
  place = to - @oldest
  loses_writes =
    @kept[place + 1..].any(later => later.is_written) or (@current.is_written and save is none)
  if loses_writes and not discards_writes { return none }

  @current = Contents { ..@kept[place], is_held: true }
  @kept.truncate(place)
  @queue[at].stage = :in_turn
  save
}

// rollbacks.resume
pub fn World.resume(edit self, at: Size) {
  if @has_quiet_turn(at) { @current.is_held = false }
}

// forgetting.give_up
pub fn World.forget_oldest(edit self, at: Size) {
  if not @has_quiet_turn(at) or @kept.is_empty() { return }
  _ = @kept.remove(0)
  @oldest += 1
  @on_disk = @current
  @kept_on_disk = @kept
}

// A process finishes, fails, gives up or is killed, at any stage.
pub fn World.leave_queue(edit self, at: Size) {
  if at < @queue.size { _ = @queue.remove(at) }
}

// swaps.settle, or the kernel in its own time.
pub fn World.sync(edit self) {
  @on_disk = @current
  @kept_on_disk = @kept
}

pub fn World.cut_power(edit self) {
  @current = @on_disk
  @kept = @kept_on_disk
  @living.clear()
  @queue.clear()
}
