// What the nodes are still waiting for, worked out from the messages that were delivered. It never
// looks inside a node.
import ./ids { NodeId, ObjectId }
import ./messages { Envelope }
import ./probes { Finding }

pub data Ledger {
  // Both are by the reference's sender, its receiver and its number.
  references: Map<(NodeId, NodeId, Int), ObjectId> = Map(),
  receipts: Set<(NodeId, NodeId, Int)> = Set(),
  // Both have the highest number from each holder of each object.
  registrations: Map<(NodeId, ObjectId), Int> = Map(),
  releases: Map<(NodeId, ObjectId), Int> = Map(),
  // These show how hard the traces were tried.
  cut_answers: Int = 0,
  longest_recheck: Int = 0,
}

pub fn Ledger.note(edit self, delivered: Envelope) {
  Envelope { from, to, message } = delivered
  match message {
    :reference(object, number) => @references[(from, to, number)] = object
    :receipt(number) => @receipts.add((to, from, number))
    :register(object, number) => raise(edit @registrations.get_or_insert((from, object), 0), number)
    :release(object, number) => raise(edit @releases.get_or_insert((from, object), 0), number)
    :answer(_, findings) => if is_cut_short(findings, from) { @cut_answers += 1 }
    :recheck(_, versions) => @longest_recheck = max(@longest_recheck, versions.size)
    else => {}
  }
}

// Whether a node's answer names a source on that node, and has no finding for it.
fn is_cut_short(findings: [(ObjectId, Finding)], node: NodeId) -> Bool {
  covered = Set.of(findings.map(finding => finding.0))
  findings.any(
    ((_, finding)) => finding is :unanchored(sighting)
      and sighting.sources.any(source => source.node == node and not covered.has(source.object))
  )
}

fn raise(edit highest: Int, number: Int) { highest = max(highest, number) }

// The sender, the receiver and the object of each reference that has arrived and has no receipt.
pub fn Ledger.awaited_receipts(self) -> List<(NodeId, NodeId, ObjectId)> {
  @references.filter_map((key, object) => if @receipts.has(key) {
    none
  } else {
    (key.0, key.1, object)
  })
}

// Each holder and object with a registration that no release has ended.
pub fn Ledger.listings(self) -> List<(NodeId, ObjectId)> {
  @registrations.keys().filter(key => @registrations[key] > (@releases.get(key) else 0))
}
