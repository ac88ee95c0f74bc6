// Works out what keeps each object alive. It looks at every node at once, as no node can, and has
// no say in what's freed.
import ./cluster { Cluster }
import ./ids { NodeId, ObjectId }

// Where a chain starts. An object is put down to the first of these that reaches it.
pub type Anchor =
  | program(NodeId)
  | in_transit(from: NodeId, to: NodeId)
  // The rest keep garbage that the nodes can't yet tell is garbage.
  | kept_for_crashed(NodeId)
  | awaited_receipt(by: NodeId, from: NodeId)
  | awaited_release(by: NodeId, from: NodeId)
  | dead_cycle

// A chain has `length` objects, which are found by going backward through `previous`.
pub data Chain { anchor: Anchor, length: Int = 1, previous: ObjectId? = none }

pub type Survivors {
  pub readonly chains: Map<ObjectId, Chain> = Map(),
  // The lost objects that a program or a message can reach. No chain goes on from one.
  pub readonly broken_chains: Map<ObjectId, Chain> = Map(),
}

pub fn Survivors.of(cluster: Cluster) -> Survivors {
  var survivors = Survivors {}
  survivors.spread(cluster, held_by_programs(cluster))
  survivors.spread(cluster, in_transit(cluster))
  survivors.spread(cluster, kept_for_crashed(cluster))
  survivors.spread(cluster, awaiting_receipts(cluster))
  survivors.spread(cluster, listed_in_vain(cluster))
  survivors.add_dead_cycles(cluster)
  survivors
}

// The object must have a chain of one kind or the other.
pub fn Survivors.chain(self, object: ObjectId) -> Chain {
  @chains.get(object) else @broken_chains[object]
}

// The end of an object's chain, with at most `count` objects, of which it is the last.
pub fn Survivors.last_links(self, object: ObjectId, count: Int) -> List<ObjectId> {
  var links: List<ObjectId> = [object]
  for index in 1..min(count, @chain(object).length) {
    links.push(@chain(links[index - 1]).previous else panic("a chain is as long as it says"))
  }

  links.reversed()
}

// Gives a shortest chain to each object that these reach, unless it has one already.
fn Survivors.spread(edit self, cluster: Cluster, starts: [(ObjectId, Anchor)]) {
  var next = @chains.size
  for (object, anchor) in starts { @add(cluster, object, Chain { anchor }) }
  while next < @chains.size {
    object = copy @chains.key_at(next)
    chain = Chain {
      anchor: @chains[object].anchor,
      length: @chains[object].length + 1,
      previous: object,
    }

    for target in cluster.entry(object).fields { @add(cluster, target, chain) }
    next += 1
  }
}

fn Survivors.add(edit self, cluster: Cluster, object: ObjectId, chain: Chain) {
  if cluster.is_allocated(object) {
    if not @chains.has(object) { @chains[object] = chain }
  } else if cluster.lost.has(object) {
    if chain.anchor is :program(_) | :in_transit(_, _) and not @broken_chains.has(object) {
      @broken_chains[object] = chain
    }
  } else if chain.anchor is not :kept_for_crashed(_) | :awaited_release(_, _) | :dead_cycle {
    // Only garbage can refer to a freed object, when its owner has yet to hear a trace's verdict.
    panic("an object was freed while it could be reached")
  }
}

// Each object that's left is kept by another that's left, so going backward leads to a cycle.
fn Survivors.add_dead_cycles(edit self, cluster: Cluster) {
  left = cluster.allocated().filter(object => not @chains.has(object))
  var referrers = Map<ObjectId, ObjectId>()
  for object in left {
    for target in cluster.entry(object).fields { referrers[target] = object }
  }

  for object in left {
    if @chains.has(object) { continue }
    var visited = Set<ObjectId>(), start = object
    while visited.add(start) { start = referrers[start] }
    @add_cycle(cluster, start)
  }
}

// The start's own chain goes all the way around. The chains are added shortest first, so the first
// that leads back to the start is the shortest way.
fn Survivors.add_cycle(edit self, cluster: Cluster, start: ObjectId) {
  var next = @chains.size
  @spread(cluster, [(start, :dead_cycle)])
  while not cluster.entry(@chains.key_at(next)).fields.has(start) { next += 1 }
  last = copy @chains.key_at(next)
  @chains[start] = Chain { anchor: :dead_cycle, length: @chains[last].length + 1, previous: last }
}

fn held_by_programs(cluster: Cluster) -> List<(ObjectId, Anchor)> {
  var starts = List<(ObjectId, Anchor)>()
  for node in cluster.machines.nodes {
    for object, entry in node.heap.entries {
      if entry.is_held { starts.push((object, :program(node.id))) }
    }
  }

  starts
}

fn in_transit(cluster: Cluster) -> List<(ObjectId, Anchor)> {
  cluster.transits().map(transit => (transit.object, Anchor.in_transit(transit.from, transit.to)))
}

// Objects that were sent to a crashed node with no receipt, or whose owners still list one.
fn kept_for_crashed(cluster: Cluster) -> List<(ObjectId, Anchor)> {
  var starts = List<(ObjectId, Anchor)>()
  if not cluster.has_had_crash() { return starts }  // only to save time
  for node in cluster.machines.nodes {
    for (object, peer) in node.kept_for_others() {
      if cluster.has_crashed(peer) { starts.push((object, :kept_for_crashed(peer))) }
    }
  }

  starts
}

fn awaiting_receipts(cluster: Cluster) -> List<(ObjectId, Anchor)> {
  var starts = List<(ObjectId, Anchor)>()
  for node in cluster.machines.nodes {
    for transfer, object in node.transfers {
      if cluster.has_crashed(transfer.peer) or not cluster.was_received(node.id, transfer) {
        continue
      }

      starts.push((object, :awaited_receipt(node.id, transfer.peer)))
    }
  }

  starts
}

// Objects whose owners still list a holder that has let go.
fn listed_in_vain(cluster: Cluster) -> List<(ObjectId, Anchor)> {
  var starts = List<(ObjectId, Anchor)>()
  for object in cluster.allocated() {
    for holder in cluster.entry(object).holders.nodes() {
      if cluster.has_crashed(holder) { continue }
      if cluster.machines.latest(holder).heap.entries.has(object) { continue }
      starts.push((object, :awaited_release(object.owner, holder)))
    }
  }

  starts
}
