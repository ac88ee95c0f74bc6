// The harm that nodes must never do together, whatever the network loses, repeats or delays, and
// whichever nodes crash. `nodes` has every life of every machine, and a crashed one as it last was.
part of node

// Two things are assumed of the network. First, a node is only given what has been sent to it.
spec fn is_unforged(nodes: Map<NodeId, Node>) -> Bool {
  every id, node in nodes {
    node.id == id and every envelope: Envelope {
      if node.heard.has(envelope) {
        nodes.get(envelope.from) is some(sender) and sender.said.has(envelope)
      }
    }
  }
}

// Second, no message arrives before it's sent. So if `times` has when each was first sent, a
// reference is later than all that its sender had heard by then.
spec fn is_causal(nodes: Map<NodeId, Node>, times: SpecMap<Envelope, Size>) -> Bool {
  every _, node in nodes {
    every transfer, object in node.transfers {
      every earlier: Envelope {
        if node.heard_before.get(transfer) is some(heard) and heard.has(earlier) {
          time_of(earlier, times) < time_of(node.outgoing(object, transfer), times)
        }
      }
    }
  }
}

spec fn time_of(envelope: Envelope, times: SpecMap<Envelope, Size>) -> Size {
  times.get(envelope) else 0
}

// Two things are assumed of the news of burials. All nodes get it in the same order, and a burial
// lists every node that has started and hasn't been buried.
spec fn is_informed(nodes: Map<NodeId, Node>) -> Bool {
  every _, node in nodes {
    every id, other in nodes {
      (every dead, number in node.burials.numbers {
        if number <= other.burials.count() { other.burials.numbers.get(dead) == number }
      })
        and every number in 1..=node.burials.count() {
          node.burials.listed(number, id)
            or node.burials.has_among_first(number, id)
            or other.burial_count_at_start >= number
        }
    }
  }
}

spec fn is_buried(nodes: Map<NodeId, Node>, id: NodeId) -> Bool {
  any _, node in nodes { node.burials.has(id) }
}

spec fn is_written_off(nodes: Map<NodeId, Node>, id: NodeId) -> Bool {
  any _, node in nodes { node.has_written_off(id) }
}

spec fn is_kept_or_condemned(nodes: Map<NodeId, Node>, object: ObjectId) -> Bool {
  nodes.get(object.owner) is some(owner)
    and (owner.heap.entries.has(object) or owner.was_told_to_free(object))
}

// Once a holder's registration has been answered, the owner has the object and lists the holder,
// for as long as the holder has the reference. Only a trace's verdict can end that, or writing off
// the holder after its burial.
pub proof fn a_holder_stays_listed(nodes: Map<NodeId, Node>, holder: NodeId, object: ObjectId) {
  require is_unforged(nodes), nodes.has(holder), holder != object.owner
  require nodes[holder].heap.entries.has(object), not is_buried(nodes, object.owner)
  require not is_written_off(nodes, holder)
  require nodes[holder].has_heard(
    object.owner,
    :registered(object, nodes[holder].registrations[object]),
  )

  claim nodes.get(object.owner) is some(owner)
    and (owner.lists(holder, object) or owner.was_told_to_free(object))

  number = nodes[holder].registrations[object]
  prove nodes.has(object.owner)
  owner = nodes[object.owner]
  prove owner.has_said(holder, :registered(object, number))
  prove not owner.has_heard_release(holder, object, number)
}

// Unless a trace's verdict names it, an object isn't freed while a program on any unburied node
// holds it, or an object on one has a field for it. If its own node is buried, it's lost.
pub proof fn what_is_in_use_stays(
  nodes: Map<NodeId, Node>,
  times: SpecMap<Envelope, Size>,
  holder: NodeId,
  object: ObjectId,
) {
  require is_unforged(nodes), is_causal(nodes, times), is_informed(nodes), nodes.has(holder)
  require not is_buried(nodes, holder), not is_buried(nodes, object.owner)
  require nodes[holder].heap.is_held(object)
    or any from: ObjectId { nodes[holder].heap.has_field(from, object) }
  claim is_kept_or_condemned(nodes, object)

  an_entry_keeps_its_object(nodes, times, holder, object)
}

// Nor while a reference to it has been sent, and can still arrive.
pub proof fn what_is_in_transit_stays(
  nodes: Map<NodeId, Node>,
  times: SpecMap<Envelope, Size>,
  from: NodeId,
  to: NodeId,
  object: ObjectId,
  number: Int,
) {
  require is_unforged(nodes), is_causal(nodes, times), is_informed(nodes)
  require nodes.has(from), nodes.has(to)
  require not is_buried(nodes, from), not is_buried(nodes, to), not is_buried(nodes, object.owner)
  require nodes[from].has_said(to, :reference(object, number))
  require not nodes[to].has_received(Transfer { peer: from, number })
  claim is_kept_or_condemned(nodes, object)

  // There can't have been a receipt, so the sender is still protecting it.
  prove not nodes[to].has_said(from, :receipt(number))
  prove nodes[from].transfers.values().has(object)

  an_entry_keeps_its_object(nodes, times, from, object)
}

// The reference whose sender is protecting the object for this node, if it isn't listed yet.
spec fn Node.source_of(self, object: ObjectId) -> Transfer? {
  (try @owed_receipts.get(object)).keys().first_where(transfer => @relies_on(object, transfer))
}

// A node with an entry is the owner, or is listed, or relies on a sender that has an entry too.
// That sender's reference is older, so going from sender to sender has to end at one of the first
// two. Some of the senders may be buried, but none has been written off.
proof fn an_entry_keeps_its_object(
  nodes: Map<NodeId, Node>,
  times: SpecMap<Envelope, Size>,
  holder: NodeId,
  object: ObjectId,
) {
  require is_unforged(nodes), is_causal(nodes, times), is_informed(nodes)
  require nodes.has(holder), nodes[holder].heap.entries.has(object)
  require not is_written_off(nodes, holder), not is_buried(nodes, object.owner)
  decreases if nodes[holder].source_of(object) is some(source) {
    1 + time_of(nodes[holder].incoming(object, source), times)
  } else {
    0
  }

  claim is_kept_or_condemned(nodes, object)

  if nodes[holder].source_of(object) is some(source) {
    the_sender_protects(nodes, holder, object, source)
    prove every id, _ in nodes { not nodes[id].has_written_off(source.peer) } by {
      a_sender_that_is_relied_on_counts(nodes, id, holder, object, source)
    }

    sender = nodes[source.peer]
    prove sender.transfers.values().has(object)
    prove sender.heap.transfer_count(object) > 0
    prove if sender.source_of(object) is some(older) {
      time_of(sender.incoming(object, older), times)
        < time_of(nodes[holder].incoming(object, source), times)
    }

    an_entry_keeps_its_object(nodes, times, source.peer, object)
  } else if holder != object.owner {
    a_holder_stays_listed(nodes, holder, object)
  }
}

proof fn the_sender_protects(
  nodes: Map<NodeId, Node>,
  holder: NodeId,
  object: ObjectId,
  source: Transfer,
) {
  require is_unforged(nodes), nodes.has(holder), not is_written_off(nodes, holder)
  require nodes[holder].has_arrived(object, source), nodes[holder].withholds_receipt(object, source)
  claim nodes.get(source.peer) is some(sender)
    and sender.transfers.get(Transfer { peer: holder, number: source.number }) == object

  prove nodes[source.peer].has_said(holder, :reference(object, source.number))
  prove not nodes[holder].has_said(source.peer, :receipt(source.number))
}

// If the keeper had written off the sender, the holder would have had to be clear of it.
proof fn a_sender_that_is_relied_on_counts(
  nodes: Map<NodeId, Node>,
  keeper: NodeId,
  holder: NodeId,
  object: ObjectId,
  source: Transfer,
) {
  require is_unforged(nodes), is_informed(nodes), nodes.has(keeper), nodes.has(holder)
  require not nodes[keeper].has_written_off(holder)
  require nodes[holder].owed_receipts.get(object) is some(owed) and owed.has(source)
  claim not nodes[keeper].has_written_off(source.peer)

  count = nodes[keeper].written_off_count
  if nodes[keeper].has_written_off(source.peer) {
    prove if nodes[keeper].burials.listed(count, holder) {
      nodes[holder].has_said(keeper, :cleared(count))
    }

    prove nodes[holder].is_clear_of_first(count)
    prove nodes[holder].burials.has_among_first(count, source.peer)
  }
}
