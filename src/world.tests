// Runs random programs on a cluster, beside the model and the ledger.
import random { Rng }
import ./audit { Audit }
import ./cluster { Action, Cluster, holds_of, network_of, route_of, run_node }
import ./ids { NodeId, ObjectId }
import ./ledger { Ledger }
import ./lookup_guard { TooLate }
import ./messages { Envelope, Kind }
import ./model { Model }
import ./network { Fate, Fault, Network, Route }
import ./probes

// It takes messages out of the network and keeps them in `pending`, so that it can deliver them in
// any order.
pub type World {
  pub cluster: Cluster,
  pub rng: Rng,
  pub readonly model: Model = Model {},
  pub readonly ledger: Ledger = Ledger {},
  pending: List<Envelope> = [],
  delayed: List<Envelope> = [],  // what the network is holding back
  pub loss_odds: Int = 40,       // It loses one message in this many, and repeats four.
  repairs: List<Fault> = [],     // what would end each silence and delay
}

// Building a world.

// A few objects that are linked at random, of which only the first is still held.
pub fn World.new(seed: Int) -> World {
  var world = World { cluster: Cluster.new(is_verbose: true), rng: random.new(seed) }
  for _ in 0..world.rng.between(2, 4) { _ = world.cluster.add_node() }
  for _ in 0..world.rng.between(2, 6) { world.create(world.any_node()) }

  objects = world.model.objects
  for index, from in objects {
    for other, to in objects {
      if world.rng.chance(if other == (index + 1) % objects.size { 0.9 } else { 0.2 }) {
        world.link(from, to)
      }
    }
  }

  world.hold_only(objects[0])
  world
}

// A ring of objects with these owners, on three nodes. All the objects are still held.
pub fn World.ring(take rng: Rng, owners: [NodeId]) -> World {
  var world = World { cluster: Cluster.new(is_verbose: true), rng }
  for _ in 0..3 { _ = world.cluster.add_node() }
  for owner in owners { world.create(owner) }

  objects = world.model.objects
  for index, from in objects { world.link(from, objects[(index + 1) % objects.size]) }
  world
}

// A ring of a hundred objects or more, with a few shortcuts. Some stretches on one node are too
// long for one answer.
pub fn World.large(seed: Int) -> World {
  var rng = random.new(seed), owners = List<NodeId>()
  while owners.size < 100 {
    owners.grow_by(if rng.chance(0.05) { rng.between(35, 70) } else { 1 }, NodeId(rng.below(3)))
  }

  var world = World.ring(rng, owners)
  for _ in 0..world.rng.below(4) {
    ends = world.rng.sample(world.model.objects, 2)
    world.link(ends[0], ends[1])
  }

  world.hold_only(world.model.objects[0])
  world
}

fn World.link(edit self, from: ObjectId, to: ObjectId) {
  if from.owner != to.owner { @act(:send(to, to.owner, from.owner)) }
  @deliver_pending()
  @act(:link(from, to))
}

pub fn World.hold_only(edit self, kept: ObjectId) {
  for (at, object) in @model.held.keys() {
    if (at, object) != (kept.owner, kept) { @act(:drop(object, at)) }
  }

  @deliver_pending()
}

// Choices at random.

pub fn World.any_node(edit self) -> NodeId {
  ids = @cluster.machines.ids()
  ids[@rng.below(ids.size)]
}

pub fn World.any_kind(edit self) -> Kind { Kind.all[@rng.below(Kind.all.size)] }

pub fn World.take_turn(edit self, slow: Kind) {
  match @rng.below(100) {
    0 => @cluster.time_out()
    1 => @check_report()
    2..=7 => @begin_trace()
    8..=32 => @run_program()
    else => @run_network(slow)
  }
}

pub fn World.begin_trace(edit self) {
  if @rng.choice(@cluster.allocated()) is some(suspect) { @cluster.begin_trace(suspect) }
}

// What the programs do.

pub fn World.create(edit self, at: NodeId) {
  if @model.crashed.has(at) { return }
  object = @cluster.create(at)
  @model.objects.push(object)
  @model.held.add((at, object))
}

pub fn World.act(edit self, action: Action) {
  @cluster.act(action)
  match action {
    :send(object, from, to) => @model.sent.get_or_insert((from, to), []).push(object)
    :drop(object, at) => @model.held.swap_remove((at, object))
    :link(from, to) => @model.links.add((from, to))
    :unlink(from, to) => @model.links.swap_remove((from, to))
    :load(from, to) => @model.held.add((from.owner, to))
  }
}

// Most moves give up one reference for another, which is the hardest thing for a trace to follow.
pub fn World.run_program(edit self) {
  (at, object) = @rng.choice(@model.held.keys()) else return
  field = @rng.choice(
    @model.links.filter_map(((from, to)) => if from == object and at == from.owner {
      to
    } else {
      none
    })
  )
  to = if @rng.chance(0.5) { @cluster.machines.latest(object.owner).id } else { @any_node() }
  match @rng.below(12) {
    0 => @act(:drop(object, at))
    1 => if field is some(target) { @act(:unlink(object, target)) }
    2 => if at == object.owner
        and @rng.choice(@model.held.keys().filter(hold => hold.0 == at)) is some((_, target)) {
      @act(:link(object, target))
    }
    3..=7 => if field is some(target) and target != object {
      @act(:load(object, target))
      if @rng.chance(0.9) { @act(:drop(object, at)) }
    }
    else => if to != at {
      @act(:send(object, at, to))
      if @rng.chance(0.9) { @act(:drop(object, at)) }
    }
  }
}

// Hands a reference on to any node.
pub fn World.relay(edit self) {
  (at, object) = @rng.choice(@model.held.keys()) else return
  to = @any_node()
  if to == at { return }
  @act(:send(object, at, to))
  @act(:drop(object, at))
}

// Gives up a reference for the next along the ring. Other moves soon break the ring or let go of
// it.
pub fn World.move_on(edit self) {
  (at, object) = @rng.choice(@model.held.keys()) else return
  if at == object.owner {
    @act(:load(object, @rng.choice(@model.fields(object)) else return))
  } else {
    @act(:send(object, at, object.owner))
  }

  @act(:drop(object, at))
}

// Moves the only program's reference along a field, to the program at its target's owner.
pub fn World.walk(edit self, from: ObjectId, to: ObjectId) {
  @act(:load(from, to))
  @act(:drop(from, from.owner))
  if from.owner == to.owner { return }
  @act(:send(to, from.owner, to.owner))
  @act(:drop(to, from.owner))
  @deliver_pending()
}

// Delivering messages.

fn World.gather(edit self) {
  while network_of(edit @cluster).next() is some((envelope, fate)) {
    if fate is :delivered { @pending.push(envelope) }
    if fate is :delayed { @delayed.push(envelope) }
  }
}

fn World.return_pending(edit self) {
  for envelope in replace(edit @pending, []) { network_of(edit @cluster).post(envelope) }
}

// The pending messages come up again, since they may now be lost.
fn World.requeue(edit self) {
  @return_pending()
  @forget_doomed()
}

pub fn World.forget_doomed(edit self) {
  if @model.crashed.is_empty() { return }  // only to save time
  @gather()
  @model.forget_doomed(@pending + @delayed)
}

fn World.note(edit self, delivered: Envelope) {
  if delivered.message is :reference(_, number) {
    @model.arrive(delivered.from, delivered.to, number)
  }

  @ledger.note(delivered)
}

pub fn World.deliver(edit self, envelope: Envelope) {
  @note(envelope)
  run_node(edit @cluster, envelope.to, node => node.receive(envelope.from, envelope.message))
  @gather()
}

pub fn World.deliver_pending(edit self) {
  @gather()
  while not @pending.is_empty() {
    @deliver(@pending.swap_remove(@rng.below(@pending.size)))
    @check_safety()
  }
}

// Messages of the slow kind are usually passed over, so that a great deal can overtake them.
pub fn World.run_network(edit self, slow: Kind) {
  @gather()
  if @pending.is_empty() { return }
  index = @rng.below(@pending.size)
  if @pending[index].message.kind() == slow and @rng.chance(0.9) { return }
  match @rng.below(@loss_odds) {
    0 => _ = @pending.swap_remove(index)
    1..=4 => @deliver(copy @pending[index])
    else => @deliver(@pending.swap_remove(index))
  }
}

// Whether this is a probe whose answer would have a finding for the object, from its owner.
pub fn World.would_find(self, envelope: Envelope, object: ObjectId) -> Bool {
  :probe(_, asked) = envelope.message else return false
  findings = probes.answer(@cluster.machines.latest(envelope.to).heap, envelope.to, asked)
  envelope.to == object.owner and findings.any(finding => finding.0 == object)
}

// Delivers messages until one would find the object, and returns that one.
pub fn World.intercept_probe(edit self, object: ObjectId) -> Envelope {
  @gather()
  loop {
    envelope = @pending.pop() else panic("the trace ended before it came to the object")
    if @would_find(envelope, object) { return envelope }
    @deliver(envelope)
  }
}

// Faults and crashes.

// Gives the network one of the faults that a script can, or repairs one.
pub fn World.disturb(edit self) {
  route = Route { kind: @any_kind(), from: @any_node().machine(), to: @any_node().machine() }
  match @rng.below(12) {
    0 => {
      @cluster.apply(:silence(route.from))
      @repairs.push(:wake(route.from))
    }
    1..=3 => {
      @cluster.apply(:delay(route))
      @repairs.push(:resume(route))
    }
    4..=5 => @cluster.apply(:lose(route))
    6..=7 => @cluster.apply(:duplicate(route))
    else => if not @repairs.is_empty() { @repair(@repairs.swap_remove(@rng.below(@repairs.size))) }
  }
}

fn World.repair(edit self, repair: Fault) {
  @cluster.apply(repair)
  @delayed.retain(held => repair != :resume(route_of(held)))
}

pub fn World.crash(edit self, node: NodeId) {
  @model.crash(node, Set.of(@cluster.freed.keys()))
  @cluster.crash(node)
  @requeue()
}

// Most crashes strike a node that has just passed on another's object, and may be all that keeps
// it.
pub fn World.crash_any(edit self) {
  relays = @cluster.machines.nodes.filter_map(
    node => if node.transfers.any((_, object) => object.owner != node.id) { node.id } else { none }
  )
  node = @rng.choice(relays) else {
    if @rng.chance(0.9) { return }
    @any_node()
  }

  if not @model.crashed.has(node) { @crash(node) }
}

pub fn World.bury(edit self, node: NodeId, restarts: Bool) {
  @model.buried.add(node)
  if restarts { _ = @cluster.restart(node) } else { @cluster.bury(node) }
  @requeue()
}

pub fn World.down_nodes(self) -> List<NodeId> {
  @cluster.machines.ids().filter(node => @model.crashed.has(node))
}

// Lookups.

// Returns the reason if it's refused.
pub fn World.look_up(edit self, object: ObjectId) -> TooLate? {
  @return_pending()  // The cluster has to see what's under way.
  network = copy network_of(@cluster)
  @cluster.look_up(object) catch TooLate(reason) {
    @check_harm_of_lookup(object)
    return reason
  }

  @model.held.add((object.owner, object))
  expect drained(network_of(@cluster)) == drained(network)
  expect Set.of(@cluster.machines.nodes.flat_map(holds_of)) == @model.held
  none
}

// A refusal has to be needed. If the lookup went ahead, and the rechecks and confirmations that are
// under way got through, the program could reach an object that's gone.
fn World.check_harm_of_lookup(self, object: ObjectId) {
  var world = copy self
  expect not world.model.reachable().has(object)
  run_node(edit world.cluster, object.owner, node => node.look_up(object))
  under_way = drained(network_of(world.cluster)).map(next => next.0) + world.delayed
  network_of(edit world.cluster) = Network.new()
  for node in world.model.crashed { network_of(edit world.cluster).crash(node) }
  for node in world.model.buried { network_of(edit world.cluster).bury(node) }
  for envelope in under_way { network_of(edit world.cluster).post(envelope) }
  for kind in [Kind.recheck, Kind.confirm] {
    world.gather()
    for envelope in world.pending.filter(envelope => envelope.message.kind() == kind) {
      world.deliver(envelope)
    }
  }

  reached = world.model.chain_lengths([object], Set.of(world.model.objects))
  expect reached.any((other, _) => not world.cluster.is_allocated(other))
}

fn drained(take network: Network) -> List<(Envelope, Fate)> {
  var messages = List<(Envelope, Fate)>()
  while network.next() is some(next) { messages.push(next) }
  messages
}

// Collections, and the end of a run.

// A collection does its own delivering, so the model learns of that afterward.
pub fn World.collect(edit self) {
  while @cluster.collect_some() {}
  for news in @cluster.take_news() {
    if news is :message(envelope, :delivered) { @note(envelope) }
    if news is :message(envelope, :delayed) { @delayed.push(envelope) }
  }

  @forget_doomed()
}

// Half of the pending messages come up in the collection, and the rest only after it.
pub fn World.collect_amid_faults(edit self) {
  @gather()
  @rng.shuffle(edit @pending)
  for envelope in @pending.split_off(@pending.size / 2) { network_of(edit @cluster).post(envelope) }
  @collect()
  @check_report()

  // It has gone on until nothing more could be freed.
  freed_count = @cluster.freed.size
  @collect()
  expect @cluster.freed.size == freed_count
}

pub fn World.mend(edit self) {
  for repair in replace(edit @repairs, []) { @repair(repair) }
  @cluster.time_out()
  @deliver_pending()
  @collect()
  @check_report()
}

// The network mends, and then exactly the garbage has to go.
pub fn World.finish(edit self) {
  @mend()
  expect Set.of(@cluster.allocated()) == @model.reachable().difference(@model.lost)
  @check_quiet()

  for (at, object) in @model.held.keys() { @act(:drop(object, at)) }
  @collect()
  expect @cluster.machines.nodes.all(
    node => node.heap.entries.is_empty() and node.transfers.is_empty()
  )
  @check_quiet()
}

// What has to hold.

pub fn World.check_safety(self) {
  if @model.objects.all(object => @cluster.is_allocated(object)) { return }  // only to save time
  expect @model.reachable().all(object => @cluster.is_allocated(object) or @model.lost.has(object))
}

// Once everything has been answered, a timeout has nothing to repeat.
fn World.check_quiet(edit self) {
  @cluster.time_out()
  expect network_of(edit @cluster).next() is none
}

pub fn World.check_report(self) {
  var cluster = copy @cluster
  for envelope in @pending { network_of(edit cluster).post(envelope) }
  Audit { cluster, model: @model, ledger: @ledger }.check_report()
}
