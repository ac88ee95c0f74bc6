// How a node answers a trace. It remembers nothing of the trace, so a lost message leaves no
// litter.
import ./heap { Heap }
import ./ids { NodeId, ObjectId, Place }

pub type Finding =
  | anchored  // the program holds it, or has a reference to it in transit
  | gone      // the node has no entry for it
  | unanchored(Sighting)

// `sources` are the places that lead straight to this one.
pub data Sighting { version: Int, sources: List<Place> }

// An answer goes on backward through the node's own objects, to save round trips. Later probes of
// the same trace may cover that ground again, so it adds only this many places and sources.
const extra_budget = 64

pub fn inspect(heap: Heap, place: Place) -> Finding {
  claim match heap.entries.get(place.object) {
    none => result is :gone
    some(entry) => if entry.is_held or entry.transfers > 0 {
      result is :anchored
    } else {
      result is :unanchored(sighting) and sighting.version == entry.version
    }
  }

  claim if result is :unanchored(sighting) {
    every source: Place {
      if leads_to(heap, source, place) { sighting.sources.has(source) }
    }
  }

  entry = heap.entries.get(place.object) else return :gone
  if entry.is_anchored() { return :anchored }
  referrers = entry.referrers.keys().map(object => Place { ..place, object })
  holders = entry.holders.nodes().map(node => Place { ..place, node })
  :unanchored(Sighting { version: entry.version, sources: referrers + holders })
}

// Whether `source` is an object with a field for `place`, or a listed holder of it. The heap is
// that of the node that `place` is on.
pub spec fn leads_to(heap: Heap, source: Place, place: Place) -> Bool {
  (source.node == place.node
      and heap.entries.get(source.object) is some(referrer)
      and referrer.fields.has(place.object))
    or (source.object == place.object
      and heap.entries.get(place.object) is some(entry)
      and entry.holders.has(source.node))
}

// Each finding is for an object that was asked about, or for a source of an earlier finding.
pub fn answer(heap: Heap, node: NodeId, asked: [ObjectId]) -> List<(ObjectId, Finding)> {
  claim every (object, finding) in result { finding == inspect(heap, Place { node, object }) }

  var findings = List<(ObjectId, Finding)>(), objects = Set.of(asked), budget = extra_budget
  asked_count = objects.size
  while findings.size < objects.size {
    object = copy objects.key_at(findings.size)
    if findings.size >= asked_count {
      entry = heap.entries[object]
      budget -= 1 + entry.referrers.size + entry.holders.nodes().size
      if budget < 0 { break }
    }

    finding = inspect(heap, Place { node, object })
    findings.push((object, finding))
    :unanchored(sighting) = finding else continue
    for source in sighting.sources {
      if source.node == node { objects.add(source.object) }
    }
  }

  findings
}

// Returns an object whose entry no longer has the version that the trace saw.
pub fn find_change(heap: Heap, seen: [(ObjectId, Int)]) -> ObjectId? {
  claim (result is none) == every (object, version) in seen {
    heap.entries.get(object) is some(entry) and entry.version == version
  }

  for (object, version) in seen {
    if heap.entries.get(object)?.version != version { return object }
  }

  none
}

// The node's own objects that its program and its transfers can't reach without leaving the node.
pub fn suspects(heap: Heap, node: NodeId) -> List<ObjectId> {
  var reached = Set<ObjectId>(), next = 0
  for object, entry in heap.entries {
    if entry.is_anchored() { reached.add(object) }
  }

  while next < reached.size {
    reached.add_all(heap.entries[reached.key_at(next)].fields)
    next += 1
  }

  heap.entries.keys()
    .filter(object => object.owner == node and not reached.has(object))
    .sorted_by(object => object.serial)
}
