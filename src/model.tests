// What programs can reach, worked out from the spec's words. It knows nothing of holder lists,
// receipts or traces.
import ./ids { NodeId, ObjectId }
import ./messages { Envelope, Message }

pub data Model {
  objects: List<ObjectId> = [],
  held: Set<(NodeId, ObjectId)> = Set(),
  links: Set<(ObjectId, ObjectId)> = Set(),
  // For each sender and receiver, what was sent, in order. It's none once it has arrived, or
  // if its sender has crashed and can't get it there.
  sent: Map<(NodeId, NodeId), List<ObjectId?>> = Map(),
  crashed: Set<NodeId> = Set(),
  buried: Set<NodeId> = Set(),
  lost: Set<ObjectId> = Set(),
}

pub fn Model.arrive(edit self, from: NodeId, to: NodeId, number: Int) {
  if @sent[(from, to)][number].take() is some(object) { @held.add((to, object)) }
}

// Only the nodes know which garbage had been freed by then.
pub fn Model.crash(edit self, node: NodeId, freed: Set<ObjectId>) {
  @crashed.add(node)
  @lost.extend(@objects.filter(object => object.owner == node and not freed.has(object)))
  @held.retain(((at, _)) => at != node)
  @links.retain(((from, _)) => from.owner != node)
}

// A crashed node's reference can arrive only if it's among these, and the node isn't buried.
pub fn Model.forget_doomed(edit self, under_way: [Envelope]) {
  for (from, to) in @sent.keys() {
    if not @crashed.has(from) { continue }
    for number, object in copy @sent[(from, to)] {
      message = Message.reference(object else continue, number)
      if @buried.has(from) or not under_way.has(Envelope { from, to, message }) {
        @sent[(from, to)][number] = none
      }
    }
  }
}

// What programs, and messages that can still arrive, can reach. Some of it may be lost.
pub fn Model.reachable(self) -> Set<ObjectId> {
  var reached = Set.of(@held.map(((_, object)) => object))
  for (_, to), objects in @sent {
    if not @crashed.has(to) { reached.extend(objects.filter_map(object => object)) }
  }

  loop {
    before = reached.size
    for (from, to) in @links {
      if reached.has(from) { reached.add(to) }
    }

    if reached.size == before { return reached }
  }
}

// For each object that a chain from one of the starts can reach without leaving `among`, how many
// objects the shortest such chain has.
pub fn Model.chain_lengths(self, starts: [ObjectId], among: Set<ObjectId>) -> Map<ObjectId, Int> {
  var lengths = Map<ObjectId, Int>(), ends = Set.of(starts), length = 1
  loop {
    ends.retain(object => among.has(object) and not lengths.has(object))
    if ends.is_empty() { return lengths }
    for object in ends { lengths[object] = length }
    ends = Set.of(ends.keys().flat_map(object => @fields(object)))
    length += 1
  }
}

pub fn Model.fields(self, object: ObjectId) -> List<ObjectId> {
  @links.filter_map(((from, to)) => if from == object { to } else { none })
}
