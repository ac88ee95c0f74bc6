// Carries what one node has sent to another, and returns it. Anything for a third node is lost.
fn carry(edit sender: Node, edit receiver: Node) -> List<Message> {
  envelopes = sender.take_output().envelopes.filter(envelope => envelope.to == receiver.id)
  for envelope in envelopes { receiver.receive(envelope.from, envelope.message) }
  envelopes.map(envelope => envelope.message)
}

// What the node sends at a timeout. Whatever it had sent before is lost.
fn Node.repeats(edit self) -> List<Message> {
  _ = @take_output()
  @resend()
  @take_output().envelopes.map(envelope => envelope.message)
}

test "an object lives until its remote holder releases it" {
  var owner = Node.new(NodeId(0)), holder = Node.new(NodeId(1))
  x = owner.create()
  owner.send(x, holder.id)
  owner.let_go(x)
  expect carry(edit owner, edit holder) == [:reference(x, 0)]
  expect carry(edit holder, edit owner) == [:register(x, 1)]
  expect carry(edit owner, edit holder) == [:registered(x, 1)]
  expect carry(edit holder, edit owner) == [:receipt(0)]
  expect owner.heap.entries.has(x)

  holder.let_go(x)
  expect carry(edit holder, edit owner) == [:release(x, 1)]
  expect owner.output.events == [:freed(x, :unreferenced)]
}

test "a repeated reference doesn't give back what was dropped" {
  var owner = Node.new(NodeId(0)), holder = Node.new(NodeId(1))
  x = owner.create()
  owner.send(x, holder.id)
  _ = carry(edit owner, edit holder)
  holder.let_go(x)
  owner.resend()
  expect carry(edit owner, edit holder) == [:reference(x, 0)]
  expect holder.heap.entries.is_empty()
}

test "the answer to an old registration doesn't count for a new one" {
  x = ObjectId { owner: NodeId(0), serial: 1 }
  var holder = Node.new(NodeId(1))
  holder.receive(x.owner, :reference(x, 0))
  holder.let_go(x)
  holder.receive(x.owner, :reference(x, 1))
  _ = holder.take_output()
  holder.receive(x.owner, :registered(x, 1))
  expect holder.take_output().envelopes == []
  holder.receive(x.owner, :registered(x, 2))
  expect holder.take_output().envelopes.map(envelope => envelope.message) == [:receipt(1)]
}

test "a release is repeated until it's answered, and no longer" {
  x = ObjectId { owner: NodeId(0), serial: 1 }
  var holder = Node.new(NodeId(1))
  for number in 0..2 {
    holder.receive(x.owner, :reference(x, number))
    holder.let_go(x)
  }

  expect holder.repeats() == [:release(x, 1), :release(x, 2)]
  holder.receive(x.owner, :released(x, 1))
  expect holder.repeats() == [:release(x, 2)]
  holder.receive(x.owner, :released(x, 2))
  expect holder.repeats() == []
}

test "a reference and a registration are repeated until they're answered, and no longer" {
  var owner = Node.new(NodeId(0)), holder = Node.new(NodeId(1))
  x = owner.create()
  owner.send(x, holder.id)
  _ = carry(edit owner, edit holder)
  expect owner.repeats() == [:reference(x, 0)]
  expect holder.repeats() == [:register(x, 1)]

  owner.receive(holder.id, :register(x, 1))
  _ = carry(edit owner, edit holder)
  _ = carry(edit holder, edit owner)
  expect owner.repeats() == []
  expect holder.repeats() == []
}

test "a program can use only what it holds" {
  var node = Node.new(NodeId(0))
  x = node.create()
  y = node.create()
  expect node.load(x, y) fails :no_field(_, _)
  node.link(x, y)
  node.let_go(y)
  expect node.send(y, NodeId(1)) fails :not_held(_, _)
  node.load(x, y)
  expect node.send(y, NodeId(1)) succeeds
}

test "a lookup holds a dead cycle again, and sends nothing" {
  var node = Node.new(NodeId(0))
  x = node.create()
  node.link(x, x)
  node.let_go(x)
  node.look_up(x)
  expect node.heap.is_held(x) and node.heap.has_field(x, x)
  expect node.take_output() == Output {}
}

// The tracer's x and the other's y are a dead cycle. Returns x.
fn make_dead_cycle(edit tracer: Node, edit other: Node) -> ObjectId {
  x = tracer.create()
  y = other.create()
  tracer.send(x, other.id)
  other.send(y, tracer.id)
  for _ in 0..3 {
    _ = carry(edit tracer, edit other)
    _ = carry(edit other, edit tracer)
  }

  tracer.link(x, y)
  other.link(y, x)
  for object in [x, y] {
    tracer.let_go(object)
    other.let_go(object)
  }

  x
}

test "a lookup stops the node's own trace, even if the program lets go again" {
  var tracer = Node.new(NodeId(0)), other = Node.new(NodeId(1))
  x = make_dead_cycle(edit tracer, edit other)
  tracer.begin_trace(x)
  _ = carry(edit tracer, edit other)
  _ = carry(edit other, edit tracer)
  expect carry(edit tracer, edit other) is [:recheck(_, _)]

  tracer.look_up(x)
  if each(false, true) { tracer.let_go(x) }
  expect tracer.output == Output {}
  expect carry(edit other, edit tracer) is [:confirm(_)]
  obstacle = Obstacle { reason: :changed, place: Place { node: tracer.id, object: x } }
  expect tracer.output == Output { events: [:concluded(x, :spared(obstacle))] }
}

test "a lookup from before a trace saw the object doesn't stop it" {
  var tracer = Node.new(NodeId(0)), other = Node.new(NodeId(1))
  x = make_dead_cycle(edit tracer, edit other)
  tracer.look_up(x)
  tracer.let_go(x)
  tracer.begin_trace(x)
  for _ in 0..2 {
    _ = carry(edit tracer, edit other)
    _ = carry(edit other, edit tracer)
  }

  expect tracer.output.events.has(:freed(x, :traced(x)))
}
