import ./formats { Formats }

fn World.upgrade_once(edit self, at: Size) {
  @begin_turn(at)
  @choose_step(at)
  @run_step(at)
  @publish(at)
}

// A model in which nothing could happen would keep every rule.
test "in the model, newcomers get their turns, and steps are taken" {
  var world = World.new(1)
  reads = Formats.read("1-3") else panic("that's a set")
  world.join(Participant { name: "old", reads, writes: reads })
  for _ in 0..2 { world.enqueue(:writing) }
  world.upgrade_once(1)
  expect world.current.format == 1

  world.upgrade_once(0)
  world.sync()
  world.leave_queue(0)
  for _ in 0..2 { world.upgrade_once(0) }
  expect world.current == Contents { format: 3, steps: [2, 3] }

  world.end_participant(0)
  world.publish(0)
  expect world.current.steps == [2, 3, 4]

  world.cut_power()
  expect world.current == Contents { format: 2, steps: [2] }
}

test "in the model, steps are undone, held back, taken again and forgotten" {
  var world = World.new(1)
  world.enqueue(:writing)
  for _ in 0..2 { world.upgrade_once(0) }
  world.write(0)
  _ = world.roll_back(0, 2, discards_writes: false)
  expect world.current.format == 3

  _ = world.roll_back(0, 2, discards_writes: true)
  _ = world.roll_back(0, 1, discards_writes: false)
  world.upgrade_once(0)
  expect world.current == Contents { format: 1, steps: [], is_held: true }

  world.resume(0)
  world.upgrade_once(0)
  world.forget_oldest(0)
  _ = world.roll_back(0, 1, discards_writes: true)
  expect world.current == Contents { format: 2, steps: [2] }
}

test "in the model, a write is saved, and the next has to wait for the rollback" {
  var world = World.new(1)
  for _ in 0..2 { world.enqueue(:writing) }
  world.upgrade_once(0)
  world.write(0)
  world.save(0)
  world.begin_turn(1)
  world.write(1)
  expect world.roll_back(0, 1, discards_writes: false)
    == Contents { format: 2, steps: [2], writes: 1, is_written: true }
  expect world.current == Contents { format: 1, steps: [], is_held: true }
}
