// The harm that nodes must never do together, whatever the network loses, repeats or delays.
part of node

// All that's assumed of the network: a node is only given what another has sent to it.
spec fn is_unforged(nodes: Map<NodeId, Node>) -> Bool {
  every id, node in nodes {
    node.id == id and every envelope: Envelope {
      if node.heard.has(envelope) {
        nodes.get(envelope.from) is some(sender) and sender.said.has(envelope)
      }
    }
  }
}

// Once a holder's registration has been answered, the owner has the object and lists the holder,
// for as long as the holder has the reference. No release can cancel that, but only a trace's
// verdict.
pub proof fn a_holder_stays_listed(nodes: Map<NodeId, Node>, holder: NodeId, object: ObjectId) {
  require is_unforged(nodes), nodes.has(holder), holder != object.owner
  require nodes[holder].heap.entries.has(object), not nodes[holder].owed_receipts.has(object)

  claim nodes.get(object.owner) is some(owner)
    and (owner.lists(holder, object) or owner.was_told_to_free(object))

  number = nodes[holder].registrations[object]
  prove nodes[holder].has_heard(object.owner, :registered(object, number))
  prove nodes.has(object.owner)
  owner = nodes[object.owner]
  prove owner.has_said(holder, :registered(object, number))
  prove not owner.has_heard_release(holder, object, number)
}
