// What programs can reach, worked out from the spec's words. It knows nothing of holder lists,
// receipts or traces.
import ./ids { NodeId, ObjectId }

pub data Model {
  objects: List<ObjectId> = [],
  held: Set<(NodeId, ObjectId)> = Set(),
  links: Set<(ObjectId, ObjectId)> = Set(),
  // For each sender and receiver, what was sent, in order. It's none once it has arrived.
  sent: Map<(NodeId, NodeId), List<ObjectId?>> = Map(),
}

pub fn Model.arrive(edit self, from: NodeId, to: NodeId, number: Int) {
  if @sent[(from, to)][number].take() is some(object) { @held.add((to, object)) }
}

pub fn Model.reachable(self) -> Set<ObjectId> {
  var reached = Set.of(@held.map(((_, object)) => object))
  for _, objects in @sent { reached.extend(objects.filter_map(object => object)) }
  loop {
    before = reached.size
    for (from, to) in @links {
      if reached.has(from) { reached.add(to) }
    }

    if reached.size == before { return reached }
  }
}
