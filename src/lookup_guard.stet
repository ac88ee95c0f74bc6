// Works out whether a lookup comes too late. A node that has confirmed another's trace has no more
// say in the verdict, which frees the tracer's objects at once. So whatever its program then got
// back would have a field that leads to a freed object.
//
// This looks at every node and the network, as no node can. It only decides whether a script may go
// on, and tells the nodes nothing.
import ./ids { NodeId, ObjectId }
import ./machines { Machines }
import ./messages { Envelope }
import ./network { Network }
import ./probes
import ./trace { Trace }

pub type TooLate =
  | named      // by a verdict, which its owner has yet to hear
  | confirmed  // by its owner, for a trace that can still reach a verdict

pub data TraceId { tracer: NodeId, number: Int }

pub type LookupGuard {
  named: Set<ObjectId> = Set(),
  confirmed: Map<ObjectId, List<TraceId>> = Map(),  // by the object's owner
  stopped: Set<TraceId> = Set(),                    // those that are known never to reach a verdict

  // These wait for `index_notes`, so that a script with no lookup doesn't pay for that.
  pub readonly newly_named: List<ObjectId> = [],
  pub readonly new_confirmations: List<(NodeId, TraceId)> = [],
}

pub fn LookupGuard.new() -> LookupGuard { LookupGuard {} }

// Has to be given each message as it's sent.
pub fn LookupGuard.note(edit self, envelope: Envelope) {
  match envelope.message {
    :confirm(number) =>
      @new_confirmations.push((envelope.from, TraceId { tracer: envelope.to, number }))
    :free(_, objects) => @newly_named.extend(objects)
    else => {}
  }
}

// Has to be told of each timeout, so that its notes don't pile up over a collection's rounds. Every
// trace has then ended, so all that still matters is the objects that were named and haven't gone.
pub fn LookupGuard.note_timeout(edit self, machines: Machines) {
  for object in replace(edit @newly_named, []) {
    if machines.latest(object.owner).heap.entries.has(object) { @named.add(object) }
  }

  @new_confirmations = []
  @confirmed = Map()
  @stopped = Set()
}

// Unless this fails, the object has to be looked up next.
pub fn LookupGuard.allow_lookup(edit self, object: ObjectId, machines: Machines, network: Network) {
  @index_notes(machines)
  if @named.has(object) { fail TooLate.named }
  traces = @confirmed.get(object) else return
  if traces.any(id => not @stopped.has(id) and can_reach_verdict(id, object, machines, network)) {
    fail TooLate.confirmed
  }

  @stopped.extend(traces)
  @confirmed.swap_remove(object)
}

// Moves the new notes into `named` and `confirmed`, where a lookup can find them by its object. A
// confirmation for a trace that has ended is dropped.
fn LookupGuard.index_notes(edit self, machines: Machines) {
  @named.extend(replace(edit @newly_named, []))
  for (node, id) in replace(edit @new_confirmations, []) {
    tracing = open_trace(id, machines) else continue
    for place, _ in tracing.sighted {
      if place.node == node and place.object.owner == node {
        @confirmed.get_or_insert(place.object, []).push(id)
      }
    }
  }
}

fn open_trace(id: TraceId, machines: Machines) -> read Trace? {
  tracer = machines.latest(id.tracer)
  if tracer.id == id.tracer { tracer.traces.get(id.number) } else { none }
}

// Whether the trace could get all its confirmations even after a lookup of one of its objects. A
// recheck is never sent again, so each has to be under way, or else its recheck does.
fn can_reach_verdict(
  id: TraceId,
  looked_up: ObjectId,
  machines: Machines,
  network: Network,
) -> Bool {
  tracing = open_trace(id, machines) else return false
  if machines.latest(id.tracer).find_lookup(tracing) is not none { return false }
  tracing.unconfirmed.all(
    node => is_confirming(node, id, network)
      or (node != looked_up.owner and would_confirm(node, id, machines, network))
  )
}

fn is_confirming(node: NodeId, id: TraceId, network: Network) -> Bool {
  network.can_bring(:confirm, node, id.tracer, message => message == :confirm(id.number))
}

fn would_confirm(node: NodeId, id: TraceId, machines: Machines, network: Network) -> Bool {
  network.can_bring(
    :recheck,
    id.tracer,
    node,
    message => message is :recheck(number, versions)
      and number == id.number
      and probes.find_change(machines.latest(node).heap, versions) is none,
  )
}
