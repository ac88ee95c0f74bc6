// Checks what a report would say of a cluster, against the model and the ledger of the same run.
import ./cluster { Cluster }
import ./ids { NodeId, ObjectId }
import ./ledger { Ledger }
import ./model { Model }
import ./survivors { Anchor, Survivors }

pub data Audit { cluster: read Cluster, model: read Model, ledger: read Ledger }

// Each object is listed once, and a chain is made of real links from a real anchor.
pub fn Audit.check_report(self) {
  survivors = Survivors.of(@cluster)
  reachable = @model.reachable()
  expect @cluster.lost == @model.lost
  for object in @model.objects {
    fates = [@cluster.freed.has(object), @cluster.lost.has(object), survivors.chains.has(object)]
    expect fates.count(is_so => is_so) == 1
    expect survivors.broken_chains.has(object)
      == (@model.lost.has(object) and reachable.has(object))
    chain = (survivors.chains.get(object) else survivors.broken_chains.get(object)) else continue
    links = survivors.last_links(object, chain.length)
    expect every index in 1..links.size { @model.links.has((links[index - 1], links[index])) }
    expect reachable.has(object) == (chain.anchor is :program(_) | :in_transit(_, _))
    expect match chain.anchor {
      :program(node) => @model.held.has((node, links[0]))
      :in_transit(from, to) => @model.sent[(from, to)].has(links[0]) and not @model.crashed.has(to)
      :kept_for_crashed(node) => @model.crashed.has(node)
      :awaited_receipt(by, from) => @model.sent.has((by, from))
      :awaited_release(by, from) => by == links[0].owner and not @model.held.has((from, links[0]))
      :dead_cycle => survivors.last_links(links[0], survivors.chains[links[0]].length)
          .count(link => link == links[0])
        == 2
    }
  }

  @check_choice_of_chains(survivors)
}

// An object's chain is from the first kind of anchor that reaches it, and is a shortest of those.
fn Audit.check_choice_of_chains(self, survivors: Survivors) {
  var left = Set.of(@cluster.allocated()).union(@model.lost.intersection(@model.reachable()))
  for starts in @anchors_by_kind() {
    for object, length in @model.chain_lengths(starts.map(start => start.0), left) {
      chain = survivors.chain(object)
      expect chain.length == length
      expect starts.has((survivors.last_links(object, length)[0], chain.anchor))
      left.swap_remove(object)
    }
  }

  for object in left {
    chain = survivors.chains[object]
    expect chain.anchor is :dead_cycle
    start = survivors.last_links(object, chain.length)[0]
    expect chain.length == 1 + @model.chain_lengths(@model.fields(start), left)[object]
  }
}

// Programs, messages, crashed nodes, receipts and releases, which is the order in NOTES.md.
fn Audit.anchors_by_kind(self) -> List<List<(ObjectId, Anchor)>> {
  var in_transit = List<(ObjectId, Anchor)>()
  var kept = @ledger.awaited_receipts()
    + @ledger.listings().map(((node, object)) => (object.owner, node, object))
  for (from, to), objects in @model.sent {
    for object in objects.filter_map(object => object) {
      kept.push((from, to, object))
      if not @model.crashed.has(to) { in_transit.push((object, :in_transit(from, to))) }
    }
  }

  [
    @model.held.map(((node, object)) => (object, Anchor.program(node))),
    in_transit,
    kept
      .filter(((by, node, object)) => @keeps_for_crashed(by, node, object))
      .map(((_, node, object)) => (object, Anchor.kept_for_crashed(node))),
    @ledger.awaited_receipts()
      .filter(((from, to, _)) => not @model.crashed.has(from) and not @model.crashed.has(to))
      .map(((from, to, object)) => (object, Anchor.awaited_receipt(from, to))),
    @ledger.listings()
      .filter(((node, object)) => not @model.crashed.has(node) and not @has_reference(node, object))
      .map(((node, object)) => (object, Anchor.awaited_release(object.owner, node))),
  ]
}

// Whether what `keeper` had kept for `node` now counts as kept for a crashed node. After a burial,
// only the keeper can say whether it has let go yet.
fn Audit.keeps_for_crashed(self, keeper: NodeId, node: NodeId, object: ObjectId) -> Bool {
  if @model.crashed.has(keeper) or not @model.crashed.has(node) { return false }
  not @model.buried.has(node)
    or @cluster.machines.latest(keeper).kept_for_others().has((object, node))
}

// Whether the node's program holds the object, or one of the node's objects has a field for it.
fn Audit.has_reference(self, node: NodeId, object: ObjectId) -> Bool {
  @model.held.has((node, object))
    or @model.links.any(
      ((from, to)) => to == object and from.owner == node and @cluster.is_allocated(from)
    )
}
