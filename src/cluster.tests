import ./messages { Kind }
import ./network { Route }

const a = NodeId(0)
const b = NodeId(1)
const c = NodeId(2)

fn three_nodes() -> Cluster {
  var cluster = Cluster.new()
  for _ in 0..3 { _ = cluster.add_node() }
  cluster
}

// Sends a reference, and drops it while it's still in transit.
fn Cluster.hand_over(edit self, object: ObjectId, from: NodeId, to: NodeId) {
  @act(:send(object, from, to))
  @act(:drop(object, from))
}

test "a reference in transit between two holders keeps its object" {
  var cluster = three_nodes()
  x = cluster.create(a)
  cluster.hand_over(x, a, b)
  cluster.deliver_all()

  slow = each(Route { kind: :reference, from: b, to: c }, Route { kind: :register, from: c, to: a })
  cluster.apply(:delay(slow))
  cluster.hand_over(x, b, c)
  cluster.collect()
  cluster.apply(:resume(slow))
  cluster.collect()
  expect cluster.freed.keys() == []

  cluster.act(:drop(x, c))
  cluster.collect()
  expect cluster.freed.keys() == [x]
}

test "a late release doesn't cancel a newer reference from the same holder" {
  var cluster = three_nodes()
  x = cluster.create(a)
  cluster.act(:send(x, a, b))
  cluster.deliver_all()

  releases = Route { kind: :release, from: b, to: a }
  cluster.apply(:delay(releases))
  cluster.act(:drop(x, b))
  cluster.hand_over(x, a, b)
  cluster.deliver_all()
  cluster.apply(:resume(releases))
  cluster.collect()
  expect cluster.freed.keys() == []
}

test "losing or repeating any one kind of message changes nothing in the end" {
  var cluster = three_nodes()
  route = Route { kind: each(Kind.all), from: each(a, b, c), to: each(a, b, c) }
  fault = each(Fault.lose(route), Fault.duplicate(route))
  for _ in 0..3 { cluster.apply(fault) }

  x = cluster.create(a)
  for (from, to) in [(a, b), (b, c), (c, a), (a, c)] {
    cluster.hand_over(x, from, to)
    cluster.collect()
    expect cluster.freed.keys() == []
  }

  cluster.act(:drop(x, c))
  cluster.collect()
  expect cluster.freed.keys() == [x]
}

// Each object refers to the next, on the next node, and the last to the first. Only the first is
// held.
fn Cluster.build_ring(edit self, size: Int) -> List<ObjectId> {
  ring = List.filled_by(size, index => @create(NodeId(index % 3)))
  for index, object in ring {
    next = ring[(index + 1) % size]
    @act(:send(next, next.owner, object.owner))
    @deliver_all()
    @act(:link(object, next))
    @act(:drop(next, object.owner))
  }

  for object in ring[1..] { @act(:drop(object, object.owner)) }
  ring
}

test "a round sends a few messages for each object of a live ring, and not for each pair" {
  var cluster = three_nodes()
  ring = cluster.build_ring(300)
  cluster.records_traffic = true
  cluster.collect()
  expect cluster.freed.is_empty() and cluster.take_news().size < 6 * ring.size

  cluster.act(:drop(ring[0], a))
  cluster.collect()
  expect cluster.freed.size == ring.size
}
