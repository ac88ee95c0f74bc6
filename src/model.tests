// What programs can reach, worked out from the spec's words. It knows nothing of holder lists,
// receipts or traces.
import ./ids { NodeId, ObjectId }

pub data Model {
  objects: List<ObjectId> = [],
  held: Set<(NodeId, ObjectId)> = Set(),
  links: Set<(ObjectId, ObjectId)> = Set(),
  // For each sender and receiver, what was sent, in order. It's none once it has arrived.
  sent: Map<(NodeId, NodeId), List<ObjectId?>> = Map(),
}

pub fn Model.arrive(edit self, from: NodeId, to: NodeId, number: Int) {
  if @sent[(from, to)][number].take() is some(object) { @held.add((to, object)) }
}

pub fn Model.reachable(self) -> Set<ObjectId> {
  var reached = Set.of(@held.map(((_, object)) => object))
  for _, objects in @sent { reached.extend(objects.filter_map(object => object)) }
  loop {
    before = reached.size
    for (from, to) in @links {
      if reached.has(from) { reached.add(to) }
    }

    if reached.size == before { return reached }
  }
}

// For each object that a chain from one of the starts can reach without leaving `among`, how many
// objects the shortest such chain has.
pub fn Model.chain_lengths(self, starts: [ObjectId], among: Set<ObjectId>) -> Map<ObjectId, Int> {
  var lengths = Map<ObjectId, Int>(), ends = Set.of(starts), length = 1
  loop {
    ends.retain(object => among.has(object) and not lengths.has(object))
    if ends.is_empty() { return lengths }
    for object in ends { lengths[object] = length }
    ends = Set.of(ends.keys().flat_map(object => @fields(object)))
    length += 1
  }
}

pub fn Model.fields(self, object: ObjectId) -> List<ObjectId> {
  @links.filter_map(((from, to)) => if from == object { to } else { none })
}
