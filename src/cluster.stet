// Several nodes, joined by the simulated network.
part cluster_collection

import ./burials { Burials }
import ./heap { Entry }
import ./ids { NodeId, ObjectId }
import ./lookup_guard { LookupGuard }
import ./machines { Machines }
import ./messages { Envelope }
import ./network { Fate, Fault, Network }
import ./node { Cause, Event, Node, Refusal, Transfer, Verdict }

// Something that a node's program does.
pub type Action =
  | send(object: ObjectId, from: NodeId, to: NodeId)
  | drop(object: ObjectId, at: NodeId)
  | link(from: ObjectId, to: ObjectId)
  | unlink(from: ObjectId, to: ObjectId)
  | load(from: ObjectId, to: ObjectId)

pub type News = message(Envelope, Fate) | verdict(suspect: ObjectId, Verdict)

// What can't be done in the wake of a crash.
pub type Misuse = down(NodeId) | running(NodeId) | lost(ObjectId)

// A reference that has been sent, and can still arrive.
pub data Transit { object: ObjectId, from: NodeId, to: NodeId }

// What to leave out of the nodes' output. Only a collection leaves out anything.
data Filter {
  skips_repeats: Bool = false,   // A request that's already stuck behind a delay isn't sent.
  hides_verdicts: Bool = false,  // A trace's verdict isn't news.
}

const unfiltered = Filter {}

pub type Cluster {
  pub readonly machines: Machines = Machines.new(),
  network: Network = Network.new(),
  burials: Burials = Burials.new(),
  pub readonly freed: Map<ObjectId, Cause> = Map(),  // in the order they went
  pub readonly lost: Set<ObjectId> = Set(),
  pub readonly last_verdicts: Map<ObjectId, Verdict> = Map(),
  lookup_guard: LookupGuard = LookupGuard.new(),
  news: List<News> = [],
  is_verbose: Bool,  // The news has every message, and the verdicts of a collection's own traces.
}

pub fn Cluster.new(is_verbose: Bool = false) -> Cluster { Cluster { is_verbose } }

pub fn Cluster.add_node(edit self) -> NodeId { @machines.add(@burials) }

// What has happened since the last call.
pub fn Cluster.take_news(edit self) -> List<News> { replace(edit @news, []) }

pub fn Cluster.has_crashed(self, id: NodeId) -> Bool { @network.crashed.has(id) }

pub fn Cluster.has_had_crash(self) -> Bool { not @network.crashed.is_empty() }

pub fn Cluster.is_allocated(self, object: ObjectId) -> Bool {
  // A later life of its owner may have an entry for a lost object.
  owner = @machines.latest(object.owner)
  owner.id == object.owner and owner.heap.entries.has(object)
}

pub fn Cluster.allocated(self) -> List<ObjectId> { @machines.nodes.flat_map(own_objects) }

fn own_objects(node: Node) -> List<ObjectId> {
  node.heap.entries.keys().filter(object => object.owner == node.id)
}

// The owner's entry for an object that's allocated.
pub fn Cluster.entry(self, object: ObjectId) -> read Entry {
  @machines.latest(object.owner).heap.entries[object]
}

// Whether this sender's reference has reached its receiver, which hasn't crashed.
pub fn Cluster.was_received(self, from: NodeId, transfer: Transfer) -> Bool {
  @machines.latest(transfer.peer).has_received(Transfer { peer: from, number: transfer.number })
}

pub fn Cluster.transits(self) -> List<Transit> {
  var transits = List<Transit>()
  for node in @machines.nodes {
    if @burials.has(node.id) { continue }

    // A running node repeats a reference that's lost, but a crashed one can't.
    sent = if @has_crashed(node.id) {
      @network.references_from(node.id)
    } else {
      node.transfers.map((transfer, object) => (object, transfer.peer, transfer.number))
    }

    for (object, to, number) in sent {
      if @has_crashed(to) or @was_received(node.id, Transfer { peer: to, number }) { continue }
      transits.push(Transit { object, from: node.id, to })
    }
  }

  transits
}

pub fn Cluster.is_in_transit(self, object: ObjectId, to: NodeId) -> Bool {
  @transits().any(transit => transit.object == object and transit.to == to)
}

pub fn Cluster.create(edit self, at: NodeId) -> ObjectId {
  @check_running(at)
  @machines.latest(at).create()
}

pub fn Cluster.act(edit self, action: Action) {
  match action {
    :send(object, from, to) => @run_program(from, node => node.send(object, to))
    :drop(object, at) => @run_program(at, node => node.let_go(object))
    :link(from, to) => @run_owner(from, node => node.link(from, to))
    :unlink(from, to) => @run_owner(from, node => node.unlink(from, to))
    :load(from, to) => @run_owner(from, node => node.load(from, to))
  }
}

// The object mustn't have been freed.
pub fn Cluster.look_up(edit self, object: ObjectId) {
  // No other node is changed, and so nothing that another program holds.
  claim @machines.nodes.size == old @machines.nodes.size
    and every index, node in old @machines.nodes {
      index == Int(object.owner.machine()) or identical(@machines.nodes[index], node)
    }

  @check_not_lost(object)
  @lookup_guard.allow_lookup(object, @machines, @network)
  @run(object.owner, node => node.look_up(object))
}

fn Cluster.run_program(edit self, id: NodeId, work: fn(edit Node) fails Refusal) {
  @check_running(id)
  @run(id, work)
}

fn Cluster.run_owner(edit self, object: ObjectId, work: fn(edit Node) fails Refusal) {
  @check_not_lost(object)
  if @has_crashed(object.owner) { fail Refusal.not_held(object.owner, object) }  // It was freed.
  @run(object.owner, work)
}

fn Cluster.check_running(self, id: NodeId) {
  if @has_crashed(id) { fail Misuse.down(id) }
}

fn Cluster.check_not_lost(self, object: ObjectId) {
  if @lost.has(object) { fail Misuse.lost(object) }
}

pub fn Cluster.begin_trace(edit self, suspect: ObjectId) {
  @check_not_lost(suspect)
  @run(suspect.owner, node => node.begin_trace(suspect))
}

pub fn Cluster.apply(edit self, fault: Fault) { @network.apply(fault) }

// Nobody is told. The node is left with an empty memory, so its timer has nothing to do.
pub fn Cluster.crash(edit self, id: NodeId) {
  @check_running(id)
  @lost.extend(own_objects(@machines.latest(id)))
  @machines.latest(id) = Node.new(id)
  @network.crash(id)
}

// Tells every running node at once, even a silent one.
pub fn Cluster.bury(edit self, dead: NodeId) {
  if not @has_crashed(dead) { fail Misuse.running(dead) }
  if @burials.has(dead) { return }
  unburied = @machines.ids().filter(id => id != dead and not @burials.has(id))
  @burials.add(dead, unburied)
  @network.bury(dead)
  for id in unburied {
    if not @has_crashed(id) { @run(id, node => node.bury(dead, unburied)) }
  }
}

// Returns the node that takes the dead one's place.
pub fn Cluster.restart(edit self, dead: NodeId) -> NodeId {
  @bury(dead)
  id = dead.next_life()
  @machines.latest(id) = Node.new(id, @burials)
  id
}

// Lets the next message come up. Returns false if there's none.
pub fn Cluster.step(edit self, filter: Filter = unfiltered) -> Bool {
  (envelope, fate) = @network.next() else return false
  if @is_verbose { @news.push(:message(envelope, fate)) }
  if fate is :delivered {
    @run(envelope.to, node => node.receive(envelope.from, envelope.message), filter)
  }

  true
}

pub fn Cluster.deliver_all(edit self, filter: Filter = unfiltered) {
  while @step(filter) {}
}

// Fires every node's timer.
pub fn Cluster.time_out(edit self, filter: Filter = unfiltered) {
  for id in @machines.ids() { @run(id, fire_timer, filter) }
  @lookup_guard.note_timeout(@machines)
}

fn fire_timer(edit node: Node) {
  node.give_up_traces()
  node.resend()
}

// Has one node do something, and passes on what comes of it.
fn Cluster.run<E>(edit self, id: NodeId, work: fn(edit Node) fails E, filter: Filter = unfiltered) {
  edit node = @machines.latest(id)
  work(edit node)
  var output = node.take_output()
  for envelope in take output.envelopes { @post(envelope, filter) }
  for event in output.events { @record(event, filter) }
}

fn Cluster.post(edit self, take envelope: Envelope, filter: Filter) {
  @lookup_guard.note(envelope)
  if filter.skips_repeats and @network.backlog.is_repeat(envelope) { return }
  @network.post(envelope)
}

fn Cluster.record(edit self, event: Event, filter: Filter) {
  match event {
    :freed(object, cause) => @freed[object] = cause
    :concluded(suspect, verdict) => {
      @last_verdicts[suspect] = verdict
      if not filter.hides_verdicts { @news.push(:verdict(suspect, verdict)) }
    }
  }
}
