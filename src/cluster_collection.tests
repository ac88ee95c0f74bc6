// What a collection's rounds cost, in the messages that they send and those that a delay holds.
import random { Rng }
import ./messages { Kind, Message }
import ./network { Route }
import ./survivors { Survivors }

// Each object refers to the next, on the next node, and the last to the first. Only the first is
// held.
fn Cluster.build_ring(edit self, size: Int) -> List<ObjectId> {
  ring = List.filled_by(size, index => @create(NodeId(index % 3)))
  for index, object in ring { @link_across(object, ring[(index + 1) % size]) }
  for object in ring[1..] { @act(:drop(object, object.owner)) }
  ring
}

test "a round sends a few messages for each object of a live ring, and not for each pair" {
  var cluster = three_nodes()
  ring = cluster.build_ring(300)
  cluster.is_verbose = true
  cluster.collect()
  expect cluster.freed.is_empty() and cluster.take_news().size < 6 * ring.size

  cluster.act(:drop(ring[0], a))
  cluster.collect()
  expect cluster.freed.size == ring.size
}

// A dead ring with these owners. From each of its objects hangs a chain with the owners in `tail`.
fn dead_ring_with_tails(owners: [NodeId], tail: [NodeId]) -> Cluster {
  var cluster = three_nodes()
  ring = owners.map(owner => cluster.create(owner))
  for index, object in ring {
    cluster.link_across(object, ring[(index + 1) % ring.size])
    var end = object
    for owner in tail {
      next = cluster.create(owner)
      cluster.link_across(end, next)
      end = next
    }
  }

  for object in cluster.allocated() { cluster.act(:drop(object, object.owner)) }
  cluster.deliver_all()
  cluster.is_verbose = true
  cluster
}

// A round's traces cover each place a few times at most, and not once for each suspect.
fn Cluster.check_cost_of_round(edit self, id: NodeId) {
  place_count = @machines.nodes.sum(node => node.heap.entries.size)
  @run_round(id, unfiltered)  // Skipping the repeats would hide the cost of making them.
  var rechecked = 0
  for news in @take_news() {
    if news is :message(envelope, _) and envelope.message is :recheck(_, versions) {
      rechecked += versions.size
    }
  }

  expect rechecked <= 4 * place_count
}

test "a dead ring isn't traced again for each object that hangs from it" {
  var cluster = dead_ring_with_tails(List.filled(100, c), [b, a])
  cluster.apply(
    :delay(
      each(
        Route { kind: :free, from: a.machine(), to: c.machine() },
        Route { kind: :recheck, from: a.machine(), to: b.machine() },
        Route { kind: :confirm, from: b.machine(), to: a.machine() },
      )
    )
  )
  cluster.check_cost_of_round(a)
  cluster.collect()
  expect cluster.allocated() == []
}

fn run_round_with_delays(seed: Int) {
  var rng = random.new(seed)
  homes = rng.sample([a, b, c], rng.between(1, 2))
  owners = List.filled_by(rng.between(30, 50), _ => homes[rng.below(homes.size)])
  tail = List.filled_by(rng.between(1, 3), _ => NodeId(rng.below(3)))
  var cluster = dead_ring_with_tails(owners, tail)
  for _ in 0..rng.between(1, 8) {
    ends = rng.sample([a, b, c], 2)
    kind = [Kind.recheck, Kind.confirm, Kind.free][rng.below(3)]
    cluster.apply(:delay(Route { kind, from: ends[0].machine(), to: ends[1].machine() }))
  }

  for id in [a, b, c] { cluster.check_cost_of_round(id) }

  // No work is saved by leaving something that a trace could free.
  cluster.is_verbose = false
  cluster.collect()
  left = cluster.allocated()
  for object in rng.sample(left, min(left.size, 10)) {
    cluster.begin_trace(object)
    cluster.deliver_all()
    expect cluster.allocated() == left
  }
}

test "whichever ends of traces are delayed, a round's work is in proportion to the heaps" {
  set_time_limit(120s)
  for seed in 0..300 { run_round_with_delays(seed) }
}

// A dead graph in which a random pattern of a few objects is repeated. Its links lead within one
// repeat, to and from the one before, and to and from the hubs that all the repeats share.
fn dead_pattern(seed: Int, repeat_count: Int) -> Cluster {
  var rng = random.new(seed), cluster = three_nodes()
  homes = [a, b, c][..rng.between(2, 3)]
  hubs = [b, a, homes[rng.below(homes.size)]].map(owner => cluster.create(owner))
  owners = List.filled_by(rng.between(1, 3), _ => homes[rng.below(homes.size)])

  // A link's ends are positions among the hubs, one repeat and the one before it, in that order.
  // The first trace frees the first two hubs, which the repeats may hang from.
  var links: List<(Int, Int)> = [(0, 0), (0, 1)]
  for to in hubs.size..hubs.size + owners.size { links.push((rng.below(to), to)) }
  end_count = hubs.size + 2 * owners.size
  for _ in 0..rng.between(1, 6) {
    links.push((rng.between(2, end_count - 1), rng.between(2, end_count - 1)))
  }

  var previous = owners.map(owner => cluster.create(owner))
  for _ in 0..repeat_count {
    repeat = owners.map(owner => cluster.create(owner))
    ends = hubs + repeat + previous
    for (from, to) in links { cluster.link_across(ends[from], ends[to]) }
    previous = repeat
  }

  for object in cluster.allocated() { cluster.act(:drop(object, object.owner)) }
  cluster.deliver_all()
  cluster.is_verbose = true
  cluster
}

// Each route of these kinds is delayed with that chance. Returns the ones that are.
fn Cluster.delay_some(edit self, edit rng: Rng, kinds: [Kind], chance: F64) -> List<Route> {
  var routes = List<Route>()
  for kind in kinds {
    for (from, to) in [(a, b), (b, a), (a, c), (c, a), (b, c), (c, b)] {
      if rng.chance(chance) {
        routes.push(Route { kind, from: from.machine(), to: to.machine() })
      }
    }
  }

  for route in routes { @apply(:delay(route)) }
  routes
}

// One for the message, and one for each object or source that it names.
fn weight(message: Message) -> Int {
  1 + match message {
    :probe(_, objects) | :free(_, objects) => objects.size
    :recheck(_, versions) => versions.size
    :answer(_, findings) => findings.sum(((_, finding)) => if finding is :unanchored(sighting) {
      1 + sighting.sources.size
    } else {
      1
    })
    else => 0
  }
}

// The entries of all the heaps, and the fields among them.
fn Cluster.graph_size(self) -> Int {
  @machines.nodes.sum(node => node.heap.entries.values().sum(entry => 1 + entry.fields.size))
}

fn collect_with_delayed_releases(seed: Int) {
  var cluster = dead_pattern(seed, 200), rng = random.new(seed + 1)
  size = cluster.graph_size()
  _ = cluster.delay_some(edit rng, [Kind.release], 0.5)
  cluster.collect()
  traffic = cluster.take_news()
    .sum(news => if news is :message(envelope, _) { weight(envelope.message) } else { 0 })
  expect traffic <= 20 * size

  // No work is saved by leaving something that isn't waiting for a release.
  expect Survivors.of(cluster).chains.all((_, chain) => chain.anchor is :awaited_release(_, _))
}

test "whichever releases are delayed, a collection's traffic is in proportion to the graph" {
  set_time_limit(120s)
  for seed in 0..1000 { collect_with_delayed_releases(seed) }
}

// The messages that have come up since the last call, and met this fate.
fn Cluster.take_messages(edit self, wanted: Fate) -> List<Envelope> {
  @take_news().filter_map(news => if news is :message(envelope, fate) and fate == wanted {
    envelope
  } else {
    none
  })
}

// The rounds have left little for a graph of this size, and what's delayed comes up when it's
// resumed.
fn Cluster.check_backlog(edit self, routes: [Route], size: Int) {
  held = @take_messages(:delayed)
  expect held.sum(envelope => weight(envelope.message)) <= 10 * size
  expect @lookup_guard.newly_named.size + @lookup_guard.new_confirmations.size <= size

  for route in routes { @apply(:resume(route)) }
  for _ in held { expect @step() }
  expect @take_messages(:delivered)
    == routes.flat_map(route => held.filter(envelope => route_of(envelope) == route))
}

fn collect_again_and_again(seed: Int) {
  var cluster = dead_pattern(seed, 20), rng = random.new(seed + 1)
  loose = List.filled_by(30, index => cluster.create(NodeId(index % 3)))
  size = cluster.graph_size()
  routes = cluster.delay_some(edit rng, Kind.all, 0.15)

  // These leave references, registrations and releases unanswered.
  for object in loose {
    cluster.hand_over(object, object.owner, NodeId((Int(object.owner) + rng.between(1, 2)) % 3))
  }

  cluster.deliver_all()
  for node in copy cluster.machines.nodes {
    for (at, object) in holds_of(node) { cluster.act(:drop(object, at)) }
  }

  for _ in 0..50 { cluster.collect() }
  cluster.check_backlog(routes, size)
}

test "whatever is delayed, and however many rounds there are, the network holds little" {
  set_time_limit(120s)
  for seed in 0..200 { collect_again_and_again(seed) }
}

test "the network doesn't hold a ring again for each delayed verdict that names it" {
  // Only a can trace the ring, and its verdicts never get there.
  var cluster = three_nodes()
  ring = List.filled_by(100, index => cluster.create([b, c][index % 2]))
  tails = List.filled_by(100, _ => cluster.create(a))
  for index, object in ring {
    cluster.link_across(object, ring[(index + 1) % ring.size])
    cluster.link_across(object, tails[index])
  }

  for object in ring { cluster.act(:drop(object, object.owner)) }
  cluster.deliver_all()
  cluster.is_verbose = true
  size = cluster.graph_size()
  routes = [(Kind.recheck, b, c), (Kind.recheck, c, b), (Kind.free, a, b), (Kind.free, a, c)].map(
    ((kind, from, to)) => Route { kind, from: from.machine(), to: to.machine() }
  )
  for route in routes { cluster.apply(:delay(route)) }
  for tail in tails {
    cluster.act(:drop(tail, a))
    cluster.collect()
    expect cluster.freed.has(tail)
  }

  cluster.check_backlog(routes, size)
  cluster.collect()
  expect cluster.allocated() == []
}
