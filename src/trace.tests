const a = NodeId(0)
const b = NodeId(1)
const x = ObjectId { owner: a, serial: 1 }
const y = ObjectId { owner: b, serial: 1 }

// A cycle of x and y, backward from x.
const cycle = [
  Place { node: a, object: x },
  Place { node: b, object: x },
  Place { node: b, object: y },
  Place { node: a, object: y },
]

fn after_sightings(count: Int) -> Trace {
  var tracing = Trace.new(x)
  for index in 0..count {
    expect tracing.take_unasked() == [cycle[index]]
    expect not tracing.begin_recheck()
    tracing.note(cycle[index], :unanchored(Sighting {
      version: 1,
      sources: [cycle[(index + 1) % 4]],
    }))
  }

  tracing
}

test "a cycle is dead when each node has confirmed it" {
  var tracing = after_sightings(4)
  tracing.confirm(b)  // too early to count
  expect tracing.take_unasked() == [] and tracing.begin_recheck()
  tracing.confirm(a)
  tracing.confirm(a)
  expect tracing.stage == :rechecking
  tracing.confirm(b)
  expect tracing.stage == :dead
}

test "an anchor or a missing entry stops a trace" {
  var tracing = after_sightings(2)
  (finding, reason) = each((Finding.anchored, Reason.anchored), (Finding.gone, Reason.changed))
  tracing.note(cycle[2], finding)
  expect tracing.stage == :stopped(Obstacle { reason, place: cycle[2] })
}

test "a trace that gives up names the node that didn't answer, and ignores a late answer" {
  (count, awaited) = each((1, cycle[1]), (4, cycle[2]))
  var tracing = after_sightings(count)
  _ = tracing.begin_recheck()
  tracing.confirm(a)
  tracing.give_up()
  tracing.confirm(b)
  expect tracing.stage == :stopped(Obstacle { reason: :silent, place: awaited })
}

test "a joint trace waits for each of its suspects, and stops if any is in use" {
  var tracing = Trace.new(x, [y])
  expect tracing.take_unasked() == [cycle[0], cycle[2]]
  tracing.note(cycle[0], :unanchored(Sighting { version: 1, sources: [cycle[0]] }))
  expect not tracing.begin_recheck()
  tracing.note(cycle[2], :anchored)
  expect tracing.stage == :stopped(Obstacle { reason: :anchored, place: cycle[2] })
}
