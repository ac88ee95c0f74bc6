import random { Rng }
import ./audit { Audit }
import ./ledger { Ledger }
import ./messages { Kind, Message }
import ./model { Model }
import ./network { Route }
import ./probes
import ./survivors { Anchor, Survivors }
import ./verdicts { TooLate }

const a = NodeId(0)
const b = NodeId(1)
const c = NodeId(2)

fn three_nodes() -> Cluster {
  var cluster = Cluster.new()
  for _ in 0..3 { _ = cluster.add_node() }
  cluster
}

fn Cluster.collect(edit self) {
  while @collect_some() {}
}

// Sends a reference, and drops it while it's still in transit.
fn Cluster.hand_over(edit self, object: ObjectId, from: NodeId, to: NodeId) {
  @act(:send(object, from, to))
  @act(:drop(object, from))
}

// Leaves the program at `from`'s owner holding what it held before.
fn Cluster.link_across(edit self, from: ObjectId, to: ObjectId) {
  if from.owner != to.owner { @act(:send(to, to.owner, from.owner)) }
  @deliver_all()
  @act(:link(from, to))
  if from.owner != to.owner { @act(:drop(to, from.owner)) }
}

test "a reference in transit between two holders keeps its object" {
  var cluster = three_nodes()
  x = cluster.create(a)
  cluster.hand_over(x, a, b)
  cluster.deliver_all()

  slow = each(
    Route { kind: :reference, from: b.machine(), to: c.machine() },
    Route { kind: :register, from: c.machine(), to: a.machine() },
  )
  cluster.apply(:delay(slow))
  cluster.hand_over(x, b, c)
  cluster.collect()
  cluster.apply(:resume(slow))
  cluster.collect()
  expect cluster.freed.keys() == []

  cluster.act(:drop(x, c))
  cluster.collect()
  expect cluster.freed.keys() == [x]
}

test "a late release doesn't cancel a newer reference from the same holder" {
  var cluster = three_nodes()
  x = cluster.create(a)
  cluster.act(:send(x, a, b))
  cluster.deliver_all()

  releases = Route { kind: :release, from: b.machine(), to: a.machine() }
  cluster.apply(:delay(releases))
  cluster.act(:drop(x, b))
  cluster.hand_over(x, a, b)
  cluster.deliver_all()
  cluster.apply(:resume(releases))
  cluster.collect()
  expect cluster.freed.keys() == []
}

test "losing or repeating any one kind of message changes nothing in the end" {
  var cluster = three_nodes()
  route = Route { kind: each(Kind.all), from: each(a, b, c).machine(), to: each(a, b, c).machine() }
  fault = each(Fault.lose(route), Fault.duplicate(route))
  for _ in 0..3 { cluster.apply(fault) }

  x = cluster.create(a)
  for (from, to) in [(a, b), (b, c), (c, a), (a, c)] {
    cluster.hand_over(x, from, to)
    cluster.collect()
    expect cluster.freed.keys() == []
  }

  cluster.act(:drop(x, c))
  cluster.collect()
  expect cluster.freed.keys() == [x]
}

// Runs random programs beside the model. It takes messages out of the network and keeps them in
// `pending`, so that it can deliver them in any order.
type World {
  cluster: Cluster,
  rng: Rng,
  model: Model = Model {},
  ledger: Ledger = Ledger {},
  pending: List<Envelope> = [],
  delayed: List<Envelope> = [],  // what the network is holding back
  loss_odds: Int = 40,           // It loses one message in this many, and repeats four.
  repairs: List<Fault> = [],     // what would end each silence and delay
}

fn World.any_node(edit self) -> NodeId { @cluster.nodes[@rng.below(@cluster.nodes.size)].id }

fn World.any_kind(edit self) -> Kind { Kind.all[@rng.below(Kind.all.size)] }

fn World.create(edit self, at: NodeId) {
  if @model.crashed.has(at) { return }
  object = @cluster.create(at)
  @model.objects.push(object)
  @model.held.add((at, object))
}

fn World.act(edit self, action: Action) {
  @cluster.act(action)
  match action {
    :send(object, from, to) => @model.sent.get_or_insert((from, to), []).push(object)
    :drop(object, at) => @model.held.swap_remove((at, object))
    :link(from, to) => @model.links.add((from, to))
    :unlink(from, to) => @model.links.swap_remove((from, to))
    :load(from, to) => @model.held.add((from.owner, to))
  }
}

// Most moves give up one reference for another, which is the hardest thing for a trace to follow.
fn World.run_program(edit self) {
  (at, object) = @rng.choice(@model.held.keys()) else return
  field = @rng.choice(
    @model.links.filter_map(((from, to)) => if from == object and at == from.owner {
      to
    } else {
      none
    })
  )
  to = if @rng.chance(0.5) { @cluster.nodes[Int(object.owner.machine())].id } else { @any_node() }
  match @rng.below(12) {
    0 => @act(:drop(object, at))
    1 => if field is some(target) { @act(:unlink(object, target)) }
    2 => if at == object.owner
        and @rng.choice(@model.held.keys().filter(hold => hold.0 == at)) is some((_, target)) {
      @act(:link(object, target))
    }
    3..=7 => if field is some(target) and target != object {
      @act(:load(object, target))
      if @rng.chance(0.9) { @act(:drop(object, at)) }
    }
    else => if to != at {
      @act(:send(object, at, to))
      if @rng.chance(0.9) { @act(:drop(object, at)) }
    }
  }
}

fn World.gather(edit self) {
  while @cluster.network.next() is some((envelope, fate)) {
    if fate is :delivered { @pending.push(envelope) }
    if fate is :delayed { @delayed.push(envelope) }
  }
}

fn World.note(edit self, delivered: Envelope) {
  if delivered.message is :reference(_, number) {
    @model.arrive(delivered.from, delivered.to, number)
  }

  @ledger.note(delivered)
}

// A collection does its own delivering, so the model learns of that afterward.
fn World.collect(edit self) {
  @cluster.collect()
  for news in @cluster.take_news() {
    if news is :message(envelope, :delivered) { @note(envelope) }
    if news is :message(envelope, :delayed) { @delayed.push(envelope) }
  }

  @forget_doomed()
}

fn World.forget_doomed(edit self) {
  if @model.crashed.is_empty() { return }  // only to save time
  @gather()
  @model.forget_doomed(@pending + @delayed)
}

fn World.repair(edit self, repair: Fault) {
  @cluster.apply(repair)
  @delayed.retain(held => repair != :resume(route_of(held)))
}

fn route_of(envelope: Envelope) -> Route {
  Route { kind: envelope.message.kind(), from: envelope.from.machine(), to: envelope.to.machine() }
}

fn World.deliver(edit self, envelope: Envelope) {
  @note(envelope)
  @cluster.run(envelope.to, node => node.receive(envelope.from, envelope.message))
  @gather()
}

fn World.deliver_pending(edit self) {
  @gather()
  while not @pending.is_empty() {
    @deliver(@pending.swap_remove(@rng.below(@pending.size)))
    @check_safety()
  }
}

// Messages of the slow kind are usually passed over, so that a great deal can overtake them.
fn World.run_network(edit self, slow: Kind) {
  @gather()
  if @pending.is_empty() { return }
  index = @rng.below(@pending.size)
  if @pending[index].message.kind() == slow and @rng.chance(0.9) { return }
  match @rng.below(@loss_odds) {
    0 => _ = @pending.swap_remove(index)
    1..=4 => @deliver(copy @pending[index])
    else => @deliver(@pending.swap_remove(index))
  }
}

// Gives the network one of the faults that a script can, or repairs one.
fn World.disturb(edit self) {
  route = Route { kind: @any_kind(), from: @any_node().machine(), to: @any_node().machine() }
  match @rng.below(12) {
    0 => {
      @cluster.apply(:silence(route.from))
      @repairs.push(:wake(route.from))
    }
    1..=3 => {
      @cluster.apply(:delay(route))
      @repairs.push(:resume(route))
    }
    4..=5 => @cluster.apply(:lose(route))
    6..=7 => @cluster.apply(:duplicate(route))
    else => if not @repairs.is_empty() { @repair(@repairs.swap_remove(@rng.below(@repairs.size))) }
  }
}

// Half of the pending messages come up in the collection, and the rest only after it.
fn World.collect_amid_faults(edit self) {
  @gather()
  @rng.shuffle(edit @pending)
  for envelope in @pending.split_off(@pending.size / 2) { @cluster.network.post(envelope) }
  @collect()
  @check_report()

  // It has gone on until nothing more could be freed.
  freed_count = @cluster.freed.size
  @collect()
  expect @cluster.freed.size == freed_count
}

// A few objects that are linked at random, of which only the first is still held.
fn World.new(seed: Int) -> World {
  var world = World { cluster: Cluster.new(records_traffic: true), rng: random.new(seed) }
  for _ in 0..world.rng.between(2, 4) { _ = world.cluster.add_node() }
  for _ in 0..world.rng.between(2, 6) { world.create(world.any_node()) }

  objects = world.model.objects
  for index, from in objects {
    for other, to in objects {
      if world.rng.chance(if other == (index + 1) % objects.size { 0.9 } else { 0.2 }) {
        world.link(from, to)
      }
    }
  }

  world.hold_only(objects[0])
  world
}

// A ring of objects with these owners, on three nodes. All the objects are still held.
fn World.ring(take rng: Rng, owners: [NodeId]) -> World {
  var world = World { cluster: Cluster.new(records_traffic: true), rng }
  for _ in 0..3 { _ = world.cluster.add_node() }
  for owner in owners { world.create(owner) }

  objects = world.model.objects
  for index, from in objects { world.link(from, objects[(index + 1) % objects.size]) }
  world
}

fn World.link(edit self, from: ObjectId, to: ObjectId) {
  if from.owner != to.owner { @act(:send(to, to.owner, from.owner)) }
  @deliver_pending()
  @act(:link(from, to))
}

fn World.hold_only(edit self, kept: ObjectId) {
  for (at, object) in @model.held.keys() {
    if (at, object) != (kept.owner, kept) { @act(:drop(object, at)) }
  }

  @deliver_pending()
}

fn World.check_safety(self) {
  if @model.objects.all(object => @cluster.is_allocated(object)) { return }  // only to save time
  expect @model.reachable().all(object => @cluster.is_allocated(object) or @model.lost.has(object))
}

// Once everything has been answered, a timeout has nothing to repeat.
fn World.check_quiet(edit self) {
  @cluster.time_out()
  expect @cluster.network.next() is none
}

fn World.check_report(self) {
  var cluster = copy @cluster
  for envelope in @pending { cluster.network.post(envelope) }
  Audit { cluster, model: @model, ledger: @ledger }.check_report()
}

fn World.take_turn(edit self, slow: Kind) {
  match @rng.below(100) {
    0 => @cluster.time_out()
    1 => @check_report()
    2..=7 => @begin_trace()
    8..=32 => @run_program()
    else => @run_network(slow)
  }
}

fn World.begin_trace(edit self) {
  if @rng.choice(@cluster.allocated()) is some(suspect) { @cluster.begin_trace(suspect) }
}

fn World.mend(edit self) {
  for repair in replace(edit @repairs, []) { @repair(repair) }
  @cluster.time_out()
  @deliver_pending()
  @collect()
  @check_report()
}

// The network mends, and then exactly the garbage has to go.
fn World.finish(edit self) {
  @mend()
  expect Set.of(@cluster.allocated()) == @model.reachable().difference(@model.lost)
  @check_quiet()

  for (at, object) in @model.held.keys() { @act(:drop(object, at)) }
  @collect()
  expect @cluster.nodes.all(node => node.heap.entries.is_empty() and node.transfers.is_empty())
  @check_quiet()
}

fn run_world(seed: Int) {
  var world = World.new(seed)
  slow = world.any_kind()
  for _ in 0..400 {
    world.take_turn(slow)
    world.check_safety()
  }

  world.finish()
}

test "whatever the network does, all the garbage and nothing else is freed" (seed: Int) {
  run_world(seed)
}

test "in 2,000 fixed worlds that lose, repeat and reorder messages, just the garbage is freed" {
  set_time_limit(120s)
  for seed in 0..2000 { run_world(seed) }
}

fn run_disturbed_world(seed: Int) {
  var world = World.new(seed)
  slow = world.any_kind()
  for _ in 0..400 {
    match world.rng.below(100) {
      0 => world.collect_amid_faults()
      1..=3 => world.create(world.any_node())
      4..=15 => world.disturb()
      else => world.take_turn(slow)
    }

    world.check_safety()
  }

  world.finish()
}

test "nodes fall silent, and objects are made and collected while the network is faulty" (
  seed: Int,
) {
  run_disturbed_world(seed)
}

test "in 2,000 fixed worlds with silences and delays, just the garbage is freed" {
  set_time_limit(120s)
  for seed in 0..2000 { run_disturbed_world(seed) }
}

fn World.return_pending(edit self) {
  for envelope in replace(edit @pending, []) { @cluster.network.post(envelope) }
}

// The pending messages come up again, since they may now be lost.
fn World.requeue(edit self) {
  @return_pending()
  @forget_doomed()
}

fn World.crash(edit self, node: NodeId) {
  @model.crash(node, Set.of(@cluster.freed.keys()))
  @cluster.crash(node)
  @requeue()
}

fn World.bury(edit self, node: NodeId, restarts: Bool) {
  @model.buried.add(node)
  if restarts { _ = @cluster.restart(node) } else { @cluster.bury(node) }
  @requeue()
}

fn World.down_nodes(self) -> List<NodeId> {
  @cluster.node_ids().filter(node => @model.crashed.has(node))
}

// Most crashes strike a node that has just passed on another's object, and may be all that keeps
// it.
fn World.crash_any(edit self) {
  relays = @cluster.nodes.filter_map(
    node => if node.transfers.any((_, object) => object.owner != node.id) { node.id } else { none }
  )
  node = @rng.choice(relays) else {
    if @rng.chance(0.9) { return }
    @any_node()
  }

  if not @model.crashed.has(node) { @crash(node) }
}

// Hands a reference on to any node.
fn World.relay(edit self) {
  (at, object) = @rng.choice(@model.held.keys()) else return
  to = @any_node()
  if to == at { return }
  @act(:send(object, at, to))
  @act(:drop(object, at))
}

fn run_crashing_world(seed: Int) {
  var world = World.new(seed)
  for _ in 0..world.rng.below(3) { _ = world.cluster.add_node() }

  // A burial is hardest while a new holder has yet to be listed.
  slow = if world.rng.chance(0.7) { Kind.register } else { world.any_kind() }
  for _ in 0..600 {
    match world.rng.below(200) {
      0 => world.collect_amid_faults()
      1..=3 => world.create(world.any_node())
      4..=9 => world.disturb()
      10..=13 => world.crash_any()
      14..=23 => if world.rng.choice(world.down_nodes()) is some(node) {
        world.bury(node, restarts: world.rng.chance(0.6))
      }
      24..=33 => world.relay()
      34..=100 => world.run_network(slow)
      else => world.take_turn(slow)
    }

    world.forget_doomed()
    world.check_safety()
  }

  // On a network that works, only what's kept for a crashed node has to wait for the burials.
  if world.rng.chance(0.5) {
    world.mend()
    expect Survivors.of(world.cluster).chains
      .all((_, chain) => chain.anchor is :program(_) | :kept_for_crashed(_))
  }

  for node in world.down_nodes() { world.bury(node, restarts: false) }
  world.finish()
}

test "whichever nodes crash, and whenever, all the garbage and nothing else is freed" (seed: Int) {
  run_crashing_world(seed)
}

test "in 3,000 fixed worlds with crashes, just the garbage is freed" {
  set_time_limit(120s)
  for seed in 0..3000 { run_crashing_world(seed) }
}

// Returns the reason if it's refused.
fn World.look_up(edit self, object: ObjectId) -> TooLate? {
  @return_pending()  // The cluster has to see what's under way.
  network = copy @cluster.network
  @cluster.look_up(object) catch TooLate(reason) {
    @check_harm_of_lookup(object)
    return reason
  }

  @model.held.add((object.owner, object))
  expect drained(@cluster.network) == drained(network)
  expect Set.of(@cluster.nodes.flat_map(holds_of)) == @model.held
  none
}

fn drained(take network: Network) -> List<(Envelope, Fate)> {
  var messages = List<(Envelope, Fate)>()
  while network.next() is some(next) { messages.push(next) }
  messages
}

fn holds_of(node: Node) -> List<(NodeId, ObjectId)> {
  node.heap.entries.keys()
    .filter(object => node.heap.is_held(object))
    .map(object => (node.id, object))
}

// A refusal has to be needed. If the lookup went ahead, and the rechecks and confirmations that are
// under way got through, the program could reach an object that's gone.
fn World.check_harm_of_lookup(self, object: ObjectId) {
  var world = copy self
  expect not world.model.reachable().has(object)
  world.cluster.run(object.owner, node => node.look_up(object))
  under_way = drained(world.cluster.network).map(next => next.0) + world.delayed
  world.cluster.network = Network.new()
  for node in world.model.crashed { world.cluster.network.crash(node) }
  for node in world.model.buried { world.cluster.network.bury(node) }
  for envelope in under_way { world.cluster.network.post(envelope) }
  for kind in [Kind.recheck, Kind.confirm] {
    world.gather()
    for envelope in world.pending.filter(envelope => envelope.message.kind() == kind) {
      world.deliver(envelope)
    }
  }

  reached = world.model.chain_lengths([object], Set.of(world.model.objects))
  expect reached.any((other, _) => not world.cluster.is_allocated(other))
}

// The programs keep letting go of everything, so that lookups race with traces of dead cycles.
// Returns how each lookup went.
fn run_world_with_lookups(seed: Int) -> List<TooLate?> {
  var world = World.new(seed), outcomes = List<TooLate?>()
  slow = [Kind.recheck, Kind.confirm, Kind.free, world.any_kind()][world.rng.below(4)]
  has_crashes = world.rng.chance(0.3)
  for _ in 0..400 {
    match world.rng.below(200) {
      0 => world.collect_amid_faults()
      1..=3 => world.disturb()
      4 => {
        node = world.any_node()
        if has_crashes and not world.model.crashed.has(node) { world.crash(node) }
      }
      5..=6 => if world.rng.choice(world.down_nodes()) is some(node) {
        world.bury(node, restarts: world.rng.chance(0.6))
      }
      7..=16 => if world.rng.choice(world.cluster.allocated()) is some(object) {
        outcomes.push(world.look_up(object))
      }
      17..=46 => if world.rng.choice(world.model.held.keys()) is some((at, object)) {
        world.act(:drop(object, at))
      }
      47..=100 => world.run_network(slow)
      else => world.take_turn(slow)
    }

    world.forget_doomed()
    world.check_safety()
  }

  for node in world.down_nodes() { world.bury(node, restarts: false) }
  world.finish()
  outcomes
}

test "whenever programs look up objects, all the garbage and nothing else is freed" (seed: Int) {
  _ = run_world_with_lookups(seed)
}

test "in 3,000 fixed worlds with lookups, just the garbage is freed" {
  set_time_limit(120s)
  outcomes = List.filled_by(3000, run_world_with_lookups).flat_map(world => world)

  // These worlds do try what they're here for.
  expect outcomes.count(outcome => outcome is none) >= 10_000
  expect outcomes.count(outcome => outcome == :named) >= 100
  expect outcomes.count(outcome => outcome == :confirmed) >= 100
}

test "a silent node keeps just what the references to and from it can reach" {
  set_time_limit(120s)
  for seed in 0..2000 {
    var world = World.new(seed)
    silent = world.any_node()
    crossings = world.model.links.filter(
      ((from, to)) => world.cluster.is_allocated(from)
        and (from.owner == silent) != (to.owner == silent)
    )
    kept = world.model.chain_lengths(crossings.map(link => link.1), Set.of(world.model.objects))

    world.cluster.apply(:silence(silent.machine()))
    for (at, object) in world.model.held.keys() { world.act(:drop(object, at)) }
    world.collect()
    world.check_report()
    expect Set.of(world.cluster.allocated()) == Set.of(kept.keys())

    world.cluster.apply(:wake(silent.machine()))
    world.finish()
  }
}

// Moves the only program's reference along a field, to the program at its target's owner.
fn World.walk(edit self, from: ObjectId, to: ObjectId) {
  @act(:load(from, to))
  @act(:drop(from, from.owner))
  if from.owner == to.owner { return }
  @act(:send(to, from.owner, to.owner))
  @act(:drop(to, from.owner))
  @deliver_pending()
}

// Whether this is a probe whose answer would have a finding for the object, from its owner.
fn World.would_find(self, envelope: Envelope, object: ObjectId) -> Bool {
  :probe(_, asked) = envelope.message else return false
  findings = probes.answer(@cluster.nodes[Int(envelope.to.machine())].heap, envelope.to, asked)
  envelope.to == object.owner and findings.any(finding => finding.0 == object)
}

// Delivers messages until one would find the object, and returns that one.
fn World.intercept_probe(edit self, object: ObjectId) -> Envelope {
  @gather()
  loop {
    envelope = @pending.pop() else panic("the trace ended before it came to the object")
    if @would_find(envelope, object) { return envelope }
    @deliver(envelope)
  }
}

test "wherever in a long ring a reference slips past the probes, the recheck sees it" {
  set_time_limit(120s)

  // It starts with a stretch on one node, which takes three answers to cover.
  owners = [a] + List.filled(80, b) + List.filled_by(90, index => NodeId(index % 3))
  ring = World.ring(random.new(0), owners)
  objects = ring.model.objects
  suspect = objects[0]
  for start, held in objects {
    if held.owner == suspect.owner { continue }  // A node probes itself with no delay.
    var world = copy ring, index = start
    world.hold_only(held)
    world.cluster.begin_trace(suspect)
    probe = world.intercept_probe(held)
    while world.would_find(probe, objects[index]) {
      next = (index + 1) % objects.size
      world.walk(objects[index], objects[next])
      index = next
    }

    world.deliver(probe)
    world.deliver_pending()

    // The probes end where they began, so they do find a reference that has moved to the suspect.
    expect world.cluster.last_verdicts[suspect] is :spared(obstacle)
      and obstacle.reason == if objects[index] == suspect { :anchored } else { :changed }
  }
}

// A ring of a hundred objects or more, with a few shortcuts. Some stretches on one node are too
// long for one answer.
fn World.large(seed: Int) -> World {
  var rng = random.new(seed), owners = List<NodeId>()
  while owners.size < 100 {
    owners.grow_by(if rng.chance(0.05) { rng.between(35, 70) } else { 1 }, NodeId(rng.below(3)))
  }

  var world = World.ring(rng, owners)
  for _ in 0..world.rng.below(4) {
    ends = world.rng.sample(world.model.objects, 2)
    world.link(ends[0], ends[1])
  }

  world.hold_only(world.model.objects[0])
  world
}

// Gives up a reference for the next along the ring. Other moves soon break the ring or let go of
// it.
fn World.move_on(edit self) {
  (at, object) = @rng.choice(@model.held.keys()) else return
  if at == object.owner {
    @act(:load(object, @rng.choice(@model.fields(object)) else return))
  } else {
    @act(:send(object, at, object.owner))
  }

  @act(:drop(object, at))
}

// A long trace needs many messages, so losses, timeouts and new traces are rarer here.
fn run_large_world(seed: Int) -> Ledger {
  var world = World.large(seed)
  world.loss_odds = 400

  // A live ring only gets to its recheck if a reference overtakes a probe.
  slow = if world.rng.chance(0.7) { Kind.probe } else { world.any_kind() }
  for _ in 0..3000 {
    match world.rng.below(4000) {
      0 => world.cluster.time_out()
      1 => world.collect_amid_faults()
      2..=4 => world.disturb()
      5..=9 => world.run_program()
      10..=29 => world.begin_trace()
      30..=999 => world.move_on()
      else => world.run_network(slow)
    }

    world.check_safety()
  }

  traffic = world.ledger
  world.finish()
  traffic
}

test "long traces run while references move" (seed: Int) {
  set_time_limit(120s)
  _ = run_large_world(seed)
}

test "in 150 fixed worlds with long traces, just the garbage is freed" {
  set_time_limit(120s)
  ledgers = List.filled_by(150, run_large_world)

  // These worlds do try what they're here for.
  expect ledgers.count(ledger => ledger.cut_answers > 0) >= 50
  expect ledgers.count(ledger => ledger.longest_recheck > 32) >= 50
}
