// One backward trace, as kept by the owner of its suspect.
//
// First it probes each place that leads to the suspect, until none is left. Those answers come from
// different moments, and a reference could have moved past the probes meanwhile. So it then asks
// each node whether its places still have the same versions. If they all do, every answer was true
// at the moment between the two passes. Nothing anchored the places then, so only a lookup ever
// could. `Node.find_lookup` and src/lookup_guard.stet deal with those.
import ./heap { Heap }
import ./ids { NodeId, ObjectId, Place }
import ./probes { Finding, Sighting }

// Why a trace frees nothing, and the place where it found that out.
pub data Obstacle { reason: Reason, place: Place }
pub type Reason = anchored | changed | silent

pub type Stage = probing | rechecking | dead | stopped(Obstacle)

pub type Trace {
  pub readonly suspect: Place,
  pub readonly is_joint: Bool,  // It started from other suspects too, and all share its verdict.
  pub readonly stage: Stage = :probing,
  pub readonly sighted: Map<Place, Sighting> = Map(),
  unanswered: Set<Place>,
  unasked: List<Place>,
  pub readonly unconfirmed: Set<NodeId> = Set(),
  pub readonly confirmed: ProofOnly<List<NodeId>> = proof_only([]),
}
  // Nothing that leads to the suspect is overlooked.
  claim @knows(@suspect)
  claim every _, sighting in @sighted {
    every source in sighting.sources { @knows(source) }
  }

  // The suspect is dead only when each place has been sighted, and its node has confirmed it since.
  claim if @stage is :probing { @confirmed.is_empty() }
  claim if @stage is :rechecking | :dead {
    @unanswered.is_empty()
      and every place, _ in @sighted { @unconfirmed.has(place.node) or @confirmed.has(place.node) }
  }
  claim if @stage is :dead { @unconfirmed.is_empty() }
  claim every method except [confirm] { @confirmed == old @confirmed }

  // What it has seen is fixed once the probing ends, so a recheck leaves nothing out.
  claim every method {
    if old @stage is not :probing { @stage is not :probing and identical(@sighted, old @sighted) }
  }

  // A trace that has stopped stays stopped, whatever comes late.
  claim every method {
    if old @stage is :stopped(_) { @stage == old @stage }
  }

fn Trace.knows(self, place: Place) -> Bool { @sighted.has(place) or @unanswered.has(place) }

pub fn Trace.new(object: ObjectId, others: [ObjectId] = []) -> Trace {
  suspect = object.at_owner()
  starts = [suspect] + others.map(other => other.at_owner())
  Trace { suspect, is_joint: not others.is_empty(), unanswered: Set.of(starts), unasked: starts }
}

pub fn Trace.is_open(self) -> Bool { @stage is :probing | :rechecking }

pub fn Trace.note(edit self, place: Place, finding: Finding) {
  claim if old @stage is :probing and (old self).knows(place) and finding is not :unanchored(_) {
    @stage is :stopped(_)
  }

  claim every other, sighting in @sighted {
    (old @sighted).get(other) == sighting or (other == place and finding == :unanchored(sighting))
  }

  if @stage is not :probing or not @knows(place) { return }
  match finding {
    :anchored => @stop(:anchored, place)
    :gone => @stop(:changed, place)  // Its owner still lists it, so a release is on its way.
    // If a second sighting differs from the first, the recheck will say so.
    :unanchored(sighting) => if not @sighted.has(place) {
      for index, source in sighting.sources {
        invariant every earlier in sighting.sources[..index] { @knows(earlier) }

        if @knows(source) { continue }
        @unanswered.add(source)
        @unasked.push(source)
      }

      @sighted[place] = sighting
      @unanswered.swap_remove(place)
    }
  }
}

pub fn Trace.note_all(edit self, node: NodeId, findings: [(ObjectId, Finding)]) {
  claim every place, sighting in @sighted {
    (old @sighted).get(place) == sighting
      or (place.node == node and findings.has((place.object, :unanchored(sighting))))
  }

  for (object, finding) in findings { @note(Place { node, object }, finding) }
}

// The places that haven't been probed yet, which the caller now has to probe.
pub fn Trace.take_unasked(edit self) -> List<Place> {
  replace(edit @unasked, []).filter(place => @unanswered.has(place))
}

// If the probing is complete, starts the second pass and returns true.
pub fn Trace.begin_recheck(edit self) -> Bool {
  claim result == (old @stage is :probing and (old @unanswered).is_empty())

  if @stage is not :probing or not @unanswered.is_empty() { return false }
  @unconfirmed = Set.of(@sighted.keys().map(place => place.node))
  @stage = :rechecking
  true
}

// The node has found none of its places changed.
pub fn Trace.confirm(edit self, node: NodeId) {
  claim @confirmed
    == if old @stage is :rechecking { old @confirmed + [node] } else { old @confirmed }

  if @stage is not :rechecking { return }
  @confirmed = proof_only(@confirmed + [node])
  @unconfirmed.swap_remove(node)
  if @unconfirmed.is_empty() { @stage = :dead }
}

pub fn Trace.stop(edit self, reason: Reason, place: Place) {
  claim if (old self).is_open() {
    @stage == :stopped(Obstacle { reason, place })
  } else {
    @stage == old @stage
  }

  if @is_open() { @stage = :stopped(Obstacle { reason, place }) }
}

// Stops waiting for the answers that haven't come.
pub fn Trace.give_up(edit self) {
  claim if (old self).is_open() { @stage is :stopped(obstacle) and obstacle.reason is :silent }

  if not @is_open() { return }
  awaited = if @stage is :probing {
    @unanswered.keys()
  } else {
    @sighted.keys().filter(place => @unconfirmed.has(place.node))
  }

  // The place that's farthest back explains the most.
  @stop(:silent, awaited.last() else panic("an open trace is waiting for an answer"))
}

// The harm that a trace must never do. If its sightings are true of these heaps, then no chain of
// fields and listed holders, however long, leads to a dead place from one that's held or in
// transit.
pub proof fn nothing_anchors_the_dead(tracing: Trace, heaps: Map<NodeId, Heap>, chain: [Place]) {
  require tracing.stage is :dead
  require every place, sighting in tracing.sighted {
    heaps.get(place.node) is some(heap) and probes.inspect(heap, place) == :unanchored(sighting)
  }

  require chain.size > 0 and tracing.sighted.has(chain[chain.size - 1])
  require every index in 1..chain.size {
    heaps.get(chain[index].node) is some(heap)
      and probes.leads_to(heap, chain[index - 1], chain[index])
  }

  claim heaps.get(chain[0].node) is some(heap)
    and heap.entries.get(chain[0].object) is some(entry)
    and not entry.is_held
    and entry.transfers == 0

  if chain.size > 1 {
    nothing_anchors_the_dead(tracing, heaps, chain[..chain.size - 1])
  }
}
