// The words for Node's claims. None of this runs.
part of node

spec fn Node.has_said(self, to: NodeId, message: Message) -> Bool {
  @said.has(Envelope { from: @id, to, message })
}

spec fn Node.has_heard(self, from: NodeId, message: Message) -> Bool {
  @heard.has(Envelope { from, to: @id, message })
}

spec fn keeps_a_true_history(before: Node, after: Node, given: Envelope?) -> Bool {
  after.id == before.id and every envelope: Envelope {
    (after.said.has(envelope) or not before.said.has(envelope))
      and if after.heard.has(envelope) {
        before.heard.has(envelope) or envelope == given or after.said.has(envelope)
      }
  }
}

spec fn keeps_holds(before: Heap, after: Heap) -> Bool {
  every object: ObjectId {
    if before.is_held(object) { after.is_held(object) }
  }
}

// Each of the owner's objects was there before, with the same fields.
spec fn keeps_fields(before: Heap, after: Heap, owner: NodeId) -> Bool {
  every from, _ in after.entries {
    if from.owner == owner {
      before.entries.has(from)
        and every to: ObjectId { after.has_field(from, to) == before.has_field(from, to) }
    }
  }
}

spec fn reopens_no_trace(before: Node, after: Node) -> Bool {
  after.last_number >= before.last_number
    and every number, _ in after.traces { before.traces.has(number) or number > before.last_number }
}

spec fn Node.was_told_of(self, number: Int, place: Place, sighting: Sighting) -> Bool {
  any findings: List<(ObjectId, Finding)> {
    @has_heard(place.node, :answer(number, findings))
      and findings.has((place.object, :unanchored(sighting)))
  }
}

// What has to be true of a node as it sends each kind of message.
spec fn Node.may_say(self, to: NodeId, message: Message) -> Bool {
  match message {
    :reference(object, number) => @transfers.get(Transfer { peer: to, number }) == object
    // A receipt waits until the owner has listed the node, or the node has let go.
    :receipt(number) => any object: ObjectId {
      @has_heard(to, :reference(object, number))
        and @needs_no_protection(object)
        and not @owed_receipts.has(object)
    }
    // A registration repeats the current one, or has a higher number than all before it.
    :register(object, number) => @registrations.get(object) == number or every earlier: Int {
      if @has_said(to, :register(object, earlier)) { earlier < number }
    }
    :answer(_, findings) => every (object, finding) in findings {
      finding == probes.inspect(@heap, Place { node: @id, object })
    }
    // A recheck asks about all that the trace saw at that node.
    :recheck(number, versions) => @traces.get(number) is some(tracing)
      and tracing.stage is :rechecking
      and every place, sighting in tracing.sighted {
        if place.node == to { versions.has((place.object, sighting.version)) }
      }
    // A confirmation covers all that a recheck asked about.
    :confirm(number) => any versions: List<(ObjectId, Int)> {
      @has_heard(to, :recheck(number, versions)) and every (object, version) in versions {
        @heap.entries.get(object) is some(entry) and entry.version == version
      }
    }
    :free(_, objects) => any _, tracing in @traces {
      tracing.stage is :dead and @has_no_lookup_since(tracing) and every object in objects {
        object.owner == to and tracing.sighted.has(Place { node: to, object })
      }
    }
    else => true
  }
}

// Whether each of the node's lookups came before the trace saw that object here, if it did.
spec fn Node.has_no_lookup_since(self, tracing: Trace) -> Bool {
  every object, version in @lookups {
    if tracing.sighted.get(Place { node: @id, object }) is some(sighting) {
      version <= sighting.version
    }
  }
}

// What stays true of a node for good, once it has sent a message.
spec fn Node.stands_by(self, to: NodeId, message: Message) -> Bool {
  match message {
    // The object is protected until a receipt comes or the receiver is written off, and no other is
    // sent with that number.
    :reference(object, number) => 0 <= number < @sent_count(to)
      and match @transfers.get(Transfer { peer: to, number }) {
        some(protected) => protected == object
        none => @has_heard(to, :receipt(number)) or @has_written_off(to)
      }
      and every other: ObjectId {
        if @has_said(to, :reference(other, number)) { other == object }
      }
    :receipt(number) => @has_received(Transfer { peer: to, number })
    :register(object, number) => to == object.owner and number <= @last_number
    // The owner remembers the registration, until a release, a verdict or writing off the holder
    // lets the object go.
    :registered(object, number) => (@heap.entries.get(object) is some(entry)
        and entry.holders.has_heard_of(to, number))
      or @has_heard_release(to, object, number)
      or @was_told_to_free(object)
      or @has_written_off(to)
    :release(object, number) => to == object.owner and @has_ended(object, number)
    :cleared(count) => @is_clear_of_first(count)
    :recheck(number, _) => number <= @last_number
    else => true
  }
}

// Whether the node knows of this many burials, and relies on none of those nodes to protect
// anything.
spec fn Node.is_clear_of_first(self, count: Int) -> Bool {
  count <= @burials.count() and every _, owed in @owed_receipts {
    every transfer in owed { not @burials.has_among_first(count, transfer.peer) }
  }
}

// Whether the node made this registration, and has either none or a newer one now.
spec fn Node.has_ended(self, object: ObjectId, number: Int) -> Bool {
  @has_said(object.owner, :register(object, number))
    and not (@registrations.get(object) is some(current) and current <= number)
}

// Whether the holder has released this registration or a later one.
spec fn Node.has_heard_release(self, holder: NodeId, object: ObjectId, number: Int) -> Bool {
  any later: Int {
    later >= number and @has_heard(holder, :release(object, later))
  }
}

spec fn Node.was_told_to_free(self, object: ObjectId) -> Bool {
  any envelope: Envelope {
    @heard.has(envelope) and envelope.message is :free(_, objects) and objects.has(object)
  }
}

spec fn Node.lists(self, holder: NodeId, object: ObjectId) -> Bool {
  @heap.entries.get(object) is some(entry) and entry.holders.has(holder)
}

// A node has no registration for an object that it owns, has let go of or knows to be lost.
spec fn Node.needs_no_protection(self, object: ObjectId) -> Bool {
  if @registrations.get(object) is some(number) {
    @has_heard(object.owner, :registered(object, number))
  }
}

spec fn Node.has_arrived(self, object: ObjectId, transfer: Transfer) -> Bool {
  @has_received(transfer) and @has_heard(transfer.peer, :reference(object, transfer.number))
}

// A sender that used one number for two objects could get the receipt for the other. None does.
spec fn Node.withholds_receipt(self, object: ObjectId, transfer: Transfer) -> Bool {
  not @has_said(transfer.peer, :receipt(transfer.number)) or any other: ObjectId {
    other != object and @has_heard(transfer.peer, :reference(other, transfer.number))
  }
}

// The sender of this reference has to go on protecting the object, and isn't relying on this node
// in turn, since the reference came before any that this node is protecting.
spec fn Node.relies_on(self, object: ObjectId, transfer: Transfer) -> Bool {
  @withholds_receipt(object, transfer) and every later, sent in @transfers {
    if sent == object {
      @heard_before.get(later) is some(heard) and heard.has(@incoming(object, transfer))
    }
  }
}

spec fn Node.incoming(self, object: ObjectId, transfer: Transfer) -> Envelope {
  Envelope { from: transfer.peer, to: @id, message: :reference(object, transfer.number) }
}

spec fn Node.outgoing(self, object: ObjectId, transfer: Transfer) -> Envelope {
  Envelope { from: @id, to: transfer.peer, message: :reference(object, transfer.number) }
}
