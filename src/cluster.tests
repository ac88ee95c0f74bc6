// Plain tests of a cluster, and the helpers that other tests of one share.
import ./messages { Kind }
import ./network { Route }

const a = NodeId(0)
const b = NodeId(1)
const c = NodeId(2)

fn three_nodes() -> Cluster {
  var cluster = Cluster.new()
  for _ in 0..3 { _ = cluster.add_node() }
  cluster
}

fn Cluster.collect(edit self) {
  while @collect_some() {}
}

// Sends a reference, and drops it while it's still in transit.
fn Cluster.hand_over(edit self, object: ObjectId, from: NodeId, to: NodeId) {
  @act(:send(object, from, to))
  @act(:drop(object, from))
}

// Leaves the program at `from`'s owner holding what it held before.
fn Cluster.link_across(edit self, from: ObjectId, to: ObjectId) {
  if from.owner != to.owner { @act(:send(to, to.owner, from.owner)) }
  @deliver_all()
  @act(:link(from, to))
  if from.owner != to.owner { @act(:drop(to, from.owner)) }
}

pub fn route_of(envelope: Envelope) -> Route {
  Route { kind: envelope.message.kind(), from: envelope.from.machine(), to: envelope.to.machine() }
}

pub fn holds_of(node: Node) -> List<(NodeId, ObjectId)> {
  node.heap.entries.keys()
    .filter(object => node.heap.is_held(object))
    .map(object => (node.id, object))
}

// A world delivers messages itself, in an order of its own, so it needs these two ways in.
pub fn network_of(cluster: Cluster) -> edit Network { cluster.network }

pub fn run_node(edit cluster: Cluster, id: NodeId, work: fn(edit Node)) { cluster.run(id, work) }

test "a reference in transit between two holders keeps its object" {
  var cluster = three_nodes()
  x = cluster.create(a)
  cluster.hand_over(x, a, b)
  cluster.deliver_all()

  slow = each(
    Route { kind: :reference, from: b.machine(), to: c.machine() },
    Route { kind: :register, from: c.machine(), to: a.machine() },
  )
  cluster.apply(:delay(slow))
  cluster.hand_over(x, b, c)
  cluster.collect()
  cluster.apply(:resume(slow))
  cluster.collect()
  expect cluster.freed.keys() == []

  cluster.act(:drop(x, c))
  cluster.collect()
  expect cluster.freed.keys() == [x]
}

test "a late release doesn't cancel a newer reference from the same holder" {
  var cluster = three_nodes()
  x = cluster.create(a)
  cluster.act(:send(x, a, b))
  cluster.deliver_all()

  releases = Route { kind: :release, from: b.machine(), to: a.machine() }
  cluster.apply(:delay(releases))
  cluster.act(:drop(x, b))
  cluster.hand_over(x, a, b)
  cluster.deliver_all()
  cluster.apply(:resume(releases))
  cluster.collect()
  expect cluster.freed.keys() == []
}

test "losing or repeating any one kind of message changes nothing in the end" {
  var cluster = three_nodes()
  route = Route { kind: each(Kind.all), from: each(a, b, c).machine(), to: each(a, b, c).machine() }
  fault = each(Fault.lose(route), Fault.duplicate(route))
  for _ in 0..3 { cluster.apply(fault) }

  x = cluster.create(a)
  for (from, to) in [(a, b), (b, c), (c, a), (a, c)] {
    cluster.hand_over(x, from, to)
    cluster.collect()
    expect cluster.freed.keys() == []
  }

  cluster.act(:drop(x, c))
  cluster.collect()
  expect cluster.freed.keys() == [x]
}
