// Carries what one node has sent to another, and returns it. Anything for a third node is lost.
fn carry(edit sender: Node, edit receiver: Node) -> List<Message> {
  envelopes = sender.take_output().envelopes.filter(envelope => envelope.to == receiver.id)
  for envelope in envelopes { receiver.receive(envelope.from, envelope.message) }
  envelopes.map(envelope => envelope.message)
}

// What the node sends at a timeout. Whatever it had sent before is lost.
fn Node.repeats(edit self) -> List<Message> {
  _ = @take_output()
  @resend()
  @take_output().envelopes.map(envelope => envelope.message)
}

test "an object lives until its remote holder releases it" {
  var owner = Node.new(NodeId(0)), holder = Node.new(NodeId(1))
  x = owner.create()
  owner.send(x, holder.id)
  owner.let_go(x)
  expect carry(edit owner, edit holder) == [:reference(x, 0)]
  expect carry(edit holder, edit owner) == [:register(x, 1)]
  expect carry(edit owner, edit holder) == [:registered(x, 1)]
  expect carry(edit holder, edit owner) == [:receipt(0)]
  expect owner.heap.entries.has(x)

  holder.let_go(x)
  expect carry(edit holder, edit owner) == [:release(x, 1)]
  expect owner.output.events == [:freed(x, :unreferenced)]
}

test "a repeated reference doesn't give back what was dropped" {
  var owner = Node.new(NodeId(0)), holder = Node.new(NodeId(1))
  x = owner.create()
  owner.send(x, holder.id)
  _ = carry(edit owner, edit holder)
  holder.let_go(x)
  owner.resend()
  expect carry(edit owner, edit holder) == [:reference(x, 0)]
  expect holder.heap.entries.is_empty()
}

test "the answer to an old registration doesn't count for a new one" {
  x = ObjectId { owner: NodeId(0), serial: 1 }
  var holder = Node.new(NodeId(1))
  holder.receive(x.owner, :reference(x, 0))
  holder.let_go(x)
  holder.receive(x.owner, :reference(x, 1))
  _ = holder.take_output()
  holder.receive(x.owner, :registered(x, 1))
  expect holder.take_output().envelopes == []
  holder.receive(x.owner, :registered(x, 2))
  expect holder.take_output().envelopes.map(envelope => envelope.message) == [:receipt(1)]
}

test "a release is repeated until it's answered, and no longer" {
  x = ObjectId { owner: NodeId(0), serial: 1 }
  var holder = Node.new(NodeId(1))
  for number in 0..2 {
    holder.receive(x.owner, :reference(x, number))
    holder.let_go(x)
  }

  expect holder.repeats() == [:release(x, 1), :release(x, 2)]
  holder.receive(x.owner, :released(x, 1))
  expect holder.repeats() == [:release(x, 2)]
  holder.receive(x.owner, :released(x, 2))
  expect holder.repeats() == []
}

test "a reference and a registration are repeated until they're answered, and no longer" {
  var owner = Node.new(NodeId(0)), holder = Node.new(NodeId(1))
  x = owner.create()
  owner.send(x, holder.id)
  _ = carry(edit owner, edit holder)
  expect owner.repeats() == [:reference(x, 0)]
  expect holder.repeats() == [:register(x, 1)]

  owner.receive(holder.id, :register(x, 1))
  _ = carry(edit owner, edit holder)
  _ = carry(edit holder, edit owner)
  expect owner.repeats() == []
  expect holder.repeats() == []
}

test "a program can use only what it holds" {
  var node = Node.new(NodeId(0))
  x = node.create()
  y = node.create()
  expect node.load(x, y) fails :no_field(_, _)
  node.link(x, y)
  node.let_go(y)
  expect node.send(y, NodeId(1)) fails :not_held(_, _)
  node.load(x, y)
  expect node.send(y, NodeId(1)) succeeds
}
