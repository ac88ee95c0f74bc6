// Five kinds of random world: plain, disturbed, crashing, with lookups and large. Each is run on
// drawn seeds and on fixed ones. Nothing reachable may be freed at any step, and in the end all the
// garbage has to be. Two tests that steer a world by hand come last.
import random
import ./ids { NodeId }
import ./ledger { Ledger }
import ./lookup_guard { TooLate }
import ./messages { Kind }
import ./survivors { Survivors }
import ./world { World }

fn run_world(seed: Int) {
  var world = World.new(seed)
  slow = world.any_kind()
  for _ in 0..400 {
    world.take_turn(slow)
    world.check_safety()
  }

  world.finish()
}

test "whatever the network does, all the garbage and nothing else is freed" (seed: Int) {
  run_world(seed)
}

test "in 2,000 fixed worlds that lose, repeat and reorder messages, just the garbage is freed" {
  set_time_limit(120s)
  for seed in 0..2000 { run_world(seed) }
}

fn run_disturbed_world(seed: Int) {
  var world = World.new(seed)
  slow = world.any_kind()
  for _ in 0..400 {
    match world.rng.below(100) {
      0 => world.collect_amid_faults()
      1..=3 => world.create(world.any_node())
      4..=15 => world.disturb()
      else => world.take_turn(slow)
    }

    world.check_safety()
  }

  world.finish()
}

test "nodes fall silent, and objects are made and collected while the network is faulty" (
  seed: Int,
) {
  run_disturbed_world(seed)
}

test "in 2,000 fixed worlds with silences and delays, just the garbage is freed" {
  set_time_limit(120s)
  for seed in 0..2000 { run_disturbed_world(seed) }
}

fn run_crashing_world(seed: Int) {
  var world = World.new(seed)
  for _ in 0..world.rng.below(3) { _ = world.cluster.add_node() }

  // A burial is hardest while a new holder has yet to be listed.
  slow = if world.rng.chance(0.7) { Kind.register } else { world.any_kind() }
  for _ in 0..600 {
    match world.rng.below(200) {
      0 => world.collect_amid_faults()
      1..=3 => world.create(world.any_node())
      4..=9 => world.disturb()
      10..=13 => world.crash_any()
      14..=23 => if world.rng.choice(world.down_nodes()) is some(node) {
        world.bury(node, restarts: world.rng.chance(0.6))
      }
      24..=33 => world.relay()
      34..=100 => world.run_network(slow)
      else => world.take_turn(slow)
    }

    world.forget_doomed()
    world.check_safety()
  }

  // On a network that works, only what's kept for a crashed node has to wait for the burials.
  if world.rng.chance(0.5) {
    world.mend()
    expect Survivors.of(world.cluster).chains
      .all((_, chain) => chain.anchor is :program(_) | :kept_for_crashed(_))
  }

  for node in world.down_nodes() { world.bury(node, restarts: false) }
  world.finish()
}

test "whichever nodes crash, and whenever, all the garbage and nothing else is freed" (seed: Int) {
  run_crashing_world(seed)
}

test "in 3,000 fixed worlds with crashes, just the garbage is freed" {
  set_time_limit(120s)
  for seed in 0..3000 { run_crashing_world(seed) }
}

// The programs keep letting go of everything, so that lookups race with traces of dead cycles.
// Returns how each lookup went.
fn run_world_with_lookups(seed: Int) -> List<TooLate?> {
  var world = World.new(seed), outcomes = List<TooLate?>()
  slow = [Kind.recheck, Kind.confirm, Kind.free, world.any_kind()][world.rng.below(4)]
  has_crashes = world.rng.chance(0.3)
  for _ in 0..400 {
    match world.rng.below(200) {
      0 => world.collect_amid_faults()
      1..=3 => world.disturb()
      4 => {
        node = world.any_node()
        if has_crashes and not world.model.crashed.has(node) { world.crash(node) }
      }
      5..=6 => if world.rng.choice(world.down_nodes()) is some(node) {
        world.bury(node, restarts: world.rng.chance(0.6))
      }
      7..=16 => if world.rng.choice(world.cluster.allocated()) is some(object) {
        outcomes.push(world.look_up(object))
      }
      17..=46 => if world.rng.choice(world.model.held.keys()) is some((at, object)) {
        world.act(:drop(object, at))
      }
      47..=100 => world.run_network(slow)
      else => world.take_turn(slow)
    }

    world.forget_doomed()
    world.check_safety()
  }

  for node in world.down_nodes() { world.bury(node, restarts: false) }
  world.finish()
  outcomes
}

test "whenever programs look up objects, all the garbage and nothing else is freed" (seed: Int) {
  _ = run_world_with_lookups(seed)
}

test "in 3,000 fixed worlds with lookups, just the garbage is freed" {
  set_time_limit(120s)
  outcomes = List.filled_by(3000, run_world_with_lookups).flat_map(world => world)

  // These worlds do try what they're here for.
  expect outcomes.count(outcome => outcome is none) >= 10_000
  expect outcomes.count(outcome => outcome == :named) >= 100
  expect outcomes.count(outcome => outcome == :confirmed) >= 100
}

// A long trace needs many messages, so losses, timeouts and new traces are rarer here.
fn run_large_world(seed: Int) -> Ledger {
  var world = World.large(seed)
  world.loss_odds = 400

  // A live ring only gets to its recheck if a reference overtakes a probe.
  slow = if world.rng.chance(0.7) { Kind.probe } else { world.any_kind() }
  for _ in 0..3000 {
    match world.rng.below(4000) {
      0 => world.cluster.time_out()
      1 => world.collect_amid_faults()
      2..=4 => world.disturb()
      5..=9 => world.run_program()
      10..=29 => world.begin_trace()
      30..=999 => world.move_on()
      else => world.run_network(slow)
    }

    world.check_safety()
  }

  traffic = world.ledger
  world.finish()
  traffic
}

test "long traces run while references move" (seed: Int) {
  set_time_limit(120s)
  _ = run_large_world(seed)
}

test "in 150 fixed worlds with long traces, just the garbage is freed" {
  set_time_limit(120s)
  ledgers = List.filled_by(150, run_large_world)

  // These worlds do try what they're here for.
  expect ledgers.count(ledger => ledger.cut_answers > 0) >= 50
  expect ledgers.count(ledger => ledger.longest_recheck > 32) >= 50
}

test "a silent node keeps just what the references to and from it can reach" {
  set_time_limit(120s)
  for seed in 0..2000 {
    var world = World.new(seed)
    silent = world.any_node()
    crossings = world.model.links.filter(
      ((from, to)) => world.cluster.is_allocated(from)
        and (from.owner == silent) != (to.owner == silent)
    )
    kept = world.model.chain_lengths(crossings.map(link => link.1), Set.of(world.model.objects))

    world.cluster.apply(:silence(silent.machine()))
    for (at, object) in world.model.held.keys() { world.act(:drop(object, at)) }
    world.collect()
    world.check_report()
    expect Set.of(world.cluster.allocated()) == Set.of(kept.keys())

    world.cluster.apply(:wake(silent.machine()))
    world.finish()
  }
}

test "wherever in a long ring a reference slips past the probes, the recheck sees it" {
  set_time_limit(120s)

  // It starts with a stretch on one node, which takes three answers to cover.
  owners = [NodeId(0)] + List.filled(80, NodeId(1)) + List.filled_by(90, index => NodeId(index % 3))
  ring = World.ring(random.new(0), owners)
  objects = ring.model.objects
  suspect = objects[0]
  for start, held in objects {
    if held.owner == suspect.owner { continue }  // A node probes itself with no delay.
    var world = copy ring, index = start
    world.hold_only(held)
    world.cluster.begin_trace(suspect)
    probe = world.intercept_probe(held)
    while world.would_find(probe, objects[index]) {
      next = (index + 1) % objects.size
      world.walk(objects[index], objects[next])
      index = next
    }

    world.deliver(probe)
    world.deliver_pending()

    // The probes end where they began, so they do find a reference that has moved to the suspect.
    expect world.cluster.last_verdicts[suspect] is :spared(obstacle)
      and obstacle.reason == if objects[index] == suspect { :anchored } else { :changed }
  }
}
