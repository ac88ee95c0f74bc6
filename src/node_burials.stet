// What a node does about the nodes that have been buried.
//
// It can't just drop what it kept for one. The dead node may have passed a reference on, and was to
// protect it until the new holder had been listed. Such a reference is an orphan. So the node first
// inquires of every unburied node, and each answers when it has no orphans. Nothing more can arrive
// from the dead, so that stays true until the next burial, which starts the inquiry again.
part of node

pub fn Node.bury(edit self, dead: NodeId, unburied: [NodeId]) {
  require not @burials.has(dead)
  claim @burials.adds_just(dead, old @burials)

  @note_burial(dead, unburied)
  @unanswered_releases.retain(((object, _)) => object.owner != dead)
  for object in @registrations.keys().filter(object => object.owner == dead) {
    @forget_registration(object)
  }

  if @kept_for_others().any(((_, peer)) => @burials.has(peer)) { @begin_inquiry() }
  @settle()
}

fn Node.note_burial(edit self, dead: NodeId, unburied: [NodeId]) {
  claim @burials.adds_just(dead, old @burials)

  @orphans.add_all(sent_by(dead, @owed_receipts))
  @burials.add(dead, unburied)
  @uncleared = Set()
}

fn sent_by(sender: NodeId, owed_receipts: Map<ObjectId, Set<Transfer>>) -> Set<ObjectId> {
  claim every object, owed in owed_receipts {
    every transfer in owed {
      if transfer.peer == sender { result.has(object) }
    }
  }

  var objects = Set<ObjectId>()
  for object, owed in owed_receipts {
    if owed.any(transfer => transfer.peer == sender) { objects.add(object) }
  }

  objects
}

// A reference to a lost object needs no registration, and no protection by its sender.
fn Node.forget_registration(edit self, object: ObjectId) {
  proved require @burials.has(object.owner)

  @registrations.swap_remove(object)
  @send_receipts(object)
}

// A reference that's sent to a buried node is kept no longer than the rest of what it had.
fn Node.give_up_transfer(edit self, transfer: Transfer) {
  if @has_written_off(transfer.peer) { @end_transfer(transfer) } else { @begin_inquiry() }
  @settle()
}

fn Node.has_written_off(self, node: NodeId) -> Bool {
  @burials.has_among_first(@written_off_count, node)
}

// Does nothing if one is open. The node asks itself too.
fn Node.begin_inquiry(edit self) {
  if not @uncleared.is_empty() { return }
  @uncleared = Set.of(@burials.unburied + [@id])
  for node in @uncleared.keys() { @post(node, :inquire(@burials.count())) }
}

fn Node.answer_inquiries(edit self) {
  if @inquirers.is_empty() or not @orphans.is_empty() { return }
  for node in replace(edit @inquirers, Set()) { @post(node, :cleared(@burials.count())) }
}

// An answer from before the latest burial doesn't count.
fn Node.note_cleared(edit self, from: NodeId, count: Int) {
  proved require @has_heard(from, :cleared(count))

  if count != @burials.count() or not @uncleared.swap_remove(from) { return }
  if @uncleared.is_empty() { @write_off() }
}

// Drops all that it has kept for buried nodes, as if they had sent their receipts and releases.
fn Node.write_off(edit self) {
  proved require every node in @burials.unburied { @has_heard(node, :cleared(@burials.count())) }

  @written_off_count = @burials.count()
  for transfer in @transfers.keys() {
    if @burials.has(transfer.peer) { @end_transfer(transfer) }
  }

  for (object, peer) in @kept_for_others() {
    if @burials.has(peer) { @unlist(object, peer) }
  }
}

fn Node.unlist(edit self, object: ObjectId, holder: NodeId) {
  proved require @has_written_off(holder)

  number = @heap.entries[object].holders.listings[holder].number
  @heap.hear(object, Notice { node: holder, number, is_release: true })
}
