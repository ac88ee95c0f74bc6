// The rules that each node follows. A node knows only its own state and the messages that it gets.
//
// A reference is protected all the way from one program to another. The sender's entry stays
// anchored until it gets a receipt, and the receiver sends that only when the owner has listed it,
// or when it has no more use for the reference.
part node_burials, node_rules, node_safety, node_tracing

import ./arrivals { Arrivals }
import ./burials { Burials }
import ./heap { Heap }
import ./holders { Notice }
import ./ids { NodeId, ObjectId, Place }
import ./messages { Envelope, Message }
import ./probes { Finding, Sighting }
import ./survey { Survey }
import ./trace { Obstacle, Trace }

// One reference on its way to or from another node. Each pair of nodes counts its own.
pub data Transfer { peer: NodeId, number: Int }

// What a node's program can't do.
pub type Refusal = not_held(NodeId, ObjectId) | no_field(ObjectId, ObjectId)

pub type Cause = unreferenced | traced(suspect: ObjectId)
pub type Verdict = dead(object_count: Int) | spared(Obstacle)
pub type Event = freed(ObjectId, Cause) | concluded(suspect: ObjectId, Verdict)

// What a node has done since it was last asked.
pub data Output { envelopes: List<Envelope> = [], events: List<Event> = [] }

pub type Node {
  pub readonly id: NodeId,
  pub readonly heap: Heap = Heap.new(),
  last_number: Int = 0,  // for objects, registrations, surveys and traces
  output: Output = Output {},
  to_self: Deque<Message> = Deque(),

  sent_counts: Map<NodeId, Size> = Map(),
  pub readonly transfers: Map<Transfer, ObjectId> = Map(),  // sent, with no receipt yet
  arrivals: Map<NodeId, Arrivals> = Map(),

  registrations: Map<ObjectId, Int> = Map(),  // one for each remote object, unless it's lost
  owed_receipts: Map<ObjectId, Set<Transfer>> = Map(),  // one for each unanswered registration
  unanswered_releases: Set<(ObjectId, Int)> = Set(),

  pub readonly traces: Map<Int, Trace> = Map(),  // those that it began, and that are still open
  survey: Survey? = none,  // only during a round
  lookups: Map<ObjectId, Int> = Map(),  // the version that each lookup left, for the open traces

  burials: Burials,
  orphans: Set<ObjectId> = Set(),  // from a buried node, with an unanswered registration
  inquirers: Set<NodeId> = Set(),  // those that wait for it to have no orphans
  uncleared: Set<NodeId> = Set(),  // those that have yet to answer its own inquiry
  written_off_count: Int = 0,      // It keeps nothing for the first this many buried nodes.

  // Every message that it has ever sent, and every one that it has been given.
  said: ProofOnly<SpecSet<Envelope>> = proof_only(SpecSet<Envelope>()),
  heard: ProofOnly<SpecSet<Envelope>> = proof_only(SpecSet<Envelope>()),
  // What it had heard when it first sent each reference.
  heard_before: ProofOnly<SpecMap<Transfer, SpecSet<Envelope>>> =
    proof_only(SpecMap<Transfer, SpecSet<Envelope>>()),
  burial_count_at_start: ProofOnly<Int>,
}
  // All that leaves the node has been through `post`, which has the rules for each kind of message.
  claim every envelope in @output.envelopes { @said.has(envelope) }
  claim every message in @to_self { @has_said(@id, message) }

  // Each reference that has no receipt yet anchors its object, and has a number of its own.
  claim every object: ObjectId {
    @transfers.values().count(sent => sent == object) == @heap.transfer_count(object)
  }

  claim every transfer, _ in @transfers { 0 <= transfer.number < @sent_count(transfer.peer) }

  // Each remote object in the heap has a registration, which is newer than any that was released,
  // unless its owner has been buried.
  claim every object, _ in @heap.entries {
    object.owner == @id or @registrations.has(object) or @burials.has(object.owner)
  }
  claim every object, number in @registrations { number <= @last_number and object.owner != @id }
  claim every object, number in @registrations {
    @has_said(object.owner, :register(object, number))
  }
  claim every (object, number) in @unanswered_releases { @has_ended(object, number) }

  // A registration counts as unanswered until the owner has answered that very one.
  claim every object, number in @registrations {
    @owed_receipts.has(object) or @has_heard(object.owner, :registered(object, number))
  }

  claim every object, owed in @owed_receipts {
    every transfer in owed { @has_arrived(object, transfer) }
  }

  // Until then, the reference that brought the object here gets no receipt.
  claim every object, owed in @owed_receipts {
    any transfer in owed { @relies_on(object, transfer) }
  }

  // Only a holder's own release takes it off a list, until it's written off.
  claim every object, entry in @heap.entries {
    every holder, listing in entry.holders.listings {
      if listing.is_released {
        @has_heard(holder, :release(object, listing.number)) or @has_written_off(holder)
      }
    }
  }

  // No orphan is overlooked, and none comes from a node that was buried before this one started.
  claim every object, owed in @owed_receipts {
    every transfer in owed {
      if @burials.has(transfer.peer) { @orphans.has(object) }
    }
  }

  claim @is_clear_of_first(@burial_count_at_start)

  // Buried nodes are written off only when every unburied node has said that it's clear of them.
  claim 0 <= @written_off_count <= @burials.count()
  claim every node: NodeId {
    if @burials.listed(@written_off_count, node) { @has_heard(node, :cleared(@written_off_count)) }
  }

  claim @uncleared.is_empty() or every node in @burials.unburied {
    @uncleared.has(node) or @has_heard(node, :cleared(@burials.count()))
  }

  // Only the news of a burial makes a node count another as dead. No silence or timeout does.
  claim every method except [bury, note_burial, update_trace] { identical(@burials, old @burials) }

  // However late a message comes, and however often, it's still true.
  claim every envelope: Envelope {
    if @said.has(envelope) {
      envelope.from == @id and @stands_by(envelope.to, envelope.message)
    }
  }

  // It forgets nothing that it has said, and hears only what it's given or says to itself.
  // `receive` and `handle` have their own claims, and `update_trace` is proved where it's called.
  claim every method except [receive, handle, update_trace] {
    keeps_a_true_history(old self, self, none)
  }

  // No message, timeout or sweep takes a reference from the program, or from an object that stays.
  claim every method except [let_go, update_trace] { keeps_holds(old @heap, @heap) }
  claim every method except [create, link, unlink, update_trace] {
    keeps_fields(old @heap, @heap, @id)
  }

  // A trace that has ended never opens again, so nothing that comes late can bring it to a verdict.
  claim every number, _ in @traces { number <= @last_number }
  claim every method except [update_trace] { reopens_no_trace(old self, self) }

  // Only a later lookup can make the node forget one.
  claim every method except [look_up, update_trace] { identical(@lookups, old @lookups) }

  // A trace counts only the answers and confirmations that were sent for it.
  claim every number, tracing in @traces {
    every place, sighting in tracing.sighted { @was_told_of(number, place, sighting) }
  }

  claim every number, tracing in @traces {
    every node in tracing.confirmed { @has_heard(node, :confirm(number)) }
  }

pub fn Node.new(id: NodeId, take burials: Burials = Burials.new()) -> Node {
  Node { id, burial_count_at_start: proof_only(burials.count()), burials }
}

pub fn Node.take_output(edit self) -> Output { replace(edit @output, Output {}) }

// What the node's program can do.

pub fn Node.create(edit self) -> ObjectId {
  claim result.owner == @id and @heap.is_held(result)
  claim every from: ObjectId, to: ObjectId {
    @heap.has_field(from, to) == (old @heap).has_field(from, to)
  }

  object = ObjectId { owner: @id, serial: @next_number() }
  @heap.hold(object)
  object
}

pub fn Node.let_go(edit self, object: ObjectId) {
  claim every other: ObjectId {
    if other != object and (old @heap).is_held(other) { @heap.is_held(other) }
  }

  @check_held(object)
  @heap.let_go(object)
  @settle()
}

pub fn Node.link(edit self, from: ObjectId, to: ObjectId) {
  require from.owner == @id
  claim if succeeds { @heap.has_field(from, to) }
  claim every source: ObjectId, target: ObjectId {
    if (old @heap).has_field(source, target) { @heap.has_field(source, target) }
  }

  @check_held(from)
  @check_held(to)
  @heap.link(from, to)
}

pub fn Node.unlink(edit self, from: ObjectId, to: ObjectId) {
  claim every source, _ in @heap.entries {
    every target: ObjectId {
      (source == from and target == to)
        or @heap.has_field(source, target) == (old @heap).has_field(source, target)
        or source.owner != @id
    }
  }

  @check_field(from, to)
  @heap.unlink(from, to)
  @settle()
}

// Reads a field of an object that the program holds, and holds what it refers to.
pub fn Node.load(edit self, from: ObjectId, to: ObjectId) {
  claim if succeeds { @heap.is_held(to) }

  @check_field(from, to)
  @heap.hold(to)
}

// Holds one of the node's own objects again, even if it was garbage. The node's own traces allow
// for that, but it can't take back a confirmation that it has sent for another node's.
pub fn Node.look_up(edit self, object: ObjectId) {
  require object.owner == @id and @heap.entries.has(object)
  claim every other: ObjectId {
    @heap.is_held(other) == (other == object or (old @heap).is_held(other))
      and @heap.entries.has(other) == (old @heap).entries.has(other)
  }

  claim @said == old @said and identical(@output, old @output)

  // A trace can tell, both by a recheck and by `find_lookup`.
  claim if (old @heap).is_held(object) {
    identical(self, old self)
  } else {
    @heap.entries[object].version > (old @heap).entries[object].version
      and @lookups.get(object) == @heap.entries[object].version
  }

  claim @traces.is_empty() or every other: ObjectId {
    other == object or @lookups.get(other) == (old @lookups).get(other)
  }

  if @heap.is_held(object) { return }
  @heap.hold(object)
  if @traces.is_empty() { @lookups.clear() }
  @lookups[object] = @heap.entries[object].version
}

// The program keeps its own reference.
pub fn Node.send(edit self, object: ObjectId, to: NodeId) {
  require to != @id

  @check_held(object)
  number = @sent_count(to)
  transfer = Transfer { peer: to, number }
  @sent_counts[to] = number + 1
  @heap.begin_transfer(object)
  @transfers[transfer] = object
  @heard_before = proof_only(@heard_before.with_entry(transfer, @heard))
  @post(to, :reference(object, number))
  if @burials.has(to) { @give_up_transfer(transfer) }
}

fn Node.sent_count(self, to: NodeId) -> Size { @sent_counts.get(to) else 0 }

fn Node.check_held(self, object: ObjectId) {
  if not @heap.is_held(object) { fail Refusal.not_held(@id, object) }
}

fn Node.check_field(self, from: ObjectId, to: ObjectId) {
  @check_held(from)
  if not @heap.has_field(from, to) { fail Refusal.no_field(from, to) }
}

// What the node does for the network and its timer.

pub fn Node.receive(edit self, from: NodeId, message: Message) {
  claim keeps_a_true_history(old self, self, Envelope { from, to: @id, message })
  claim if message is :changed(number, _) and (old @traces).has(number) { not @traces.has(number) }

  @handle(from, message)
  @settle()
}

fn Node.handle(edit self, from: NodeId, message: Message) {
  claim keeps_a_true_history(old self, self, Envelope { from, to: @id, message })
  claim if message is :changed(number, _) { not @traces.has(number) }

  @heard = proof_only(@heard.with_key(Envelope { from, to: @id, message }))
  match message {
    :reference(object, number) => if not @burials.has(from) {
      @accept(object, Transfer { peer: from, number })
    }
    :receipt(number) => @end_transfer(Transfer { peer: from, number })
    // A registration for an object that has gone was released before it got here.
    :register(object, number) => if @heap.entries.has(object) {
      @heap.hear(object, Notice { node: from, number, is_release: false })
      @post(from, :registered(object, number))
    }
    :registered(object, number) => if from == object.owner
        and @registrations.get(object) == number {
      @send_receipts(object)
    }
    :release(object, number) => {
      if @heap.entries.has(object) {
        @heap.hear(object, Notice { node: from, number, is_release: true })
      }

      @post(from, :released(object, number))
    }
    :released(object, number) => @unanswered_releases.swap_remove((object, number))
    :inquire(count) => if count == @burials.count() { @inquirers.add(from) }
    :cleared(count) => @note_cleared(from, count)
    :probe(number, objects) => @post(from, :answer(number, probes.answer(@heap, @id, objects)))
    :answer(number, findings) => @note_answer(from, number, findings)
    :recheck(number, versions) => match probes.find_change(@heap, versions) {
      some(object) => @post(from, :changed(number, object))
      none => @post(from, :confirm(number))
    }
    :confirm(number) => @note_confirmation(from, number)
    :changed(number, object) => @note_change(number, Place { node: from, object })
    :free(suspect, objects) => for object in @heap.free_dead(objects) {
      @output.events.push(:freed(object, :traced(suspect)))
    }
  }
}

// Repeats each reference, registration, release and inquiry that has had no answer.
pub fn Node.resend(edit self) {
  for transfer, object in copy @transfers {
    if @burials.has(transfer.peer) { continue }
    @post(transfer.peer, :reference(object, transfer.number))
  }

  for object in @owed_receipts.keys() {
    @post(object.owner, :register(object, @registrations[object]))
  }

  for (object, number) in @unanswered_releases.keys() {
    @post(object.owner, :release(object, number))
  }

  for node in @uncleared.keys() {
    if node != @id { @post(node, :inquire(@burials.count())) }
  }
}

pub fn Node.has_received(self, transfer: Transfer) -> Bool {
  @arrivals.get(transfer.peer) is some(arrived) and arrived.has(transfer.number)
}

// Each object that the node is protecting in transit or lists a holder for, with that other node.
pub fn Node.kept_for_others(self) -> List<(ObjectId, NodeId)> {
  var kept = @transfers.map((transfer, object) => (object, transfer.peer))
  for object, entry in @heap.entries {
    for holder in entry.holders.nodes() { kept.push((object, holder)) }
  }

  kept
}

fn Node.accept(edit self, object: ObjectId, transfer: Transfer) {
  proved require @has_heard(transfer.peer, :reference(object, transfer.number))
  proved require not @burials.has(transfer.peer)

  // No node sends a negative number, as `stands_by` says.
  claim if transfer.number >= 0 and not (old self).has_received(transfer) { @heap.is_held(object) }

  if @arrivals.get_or_insert(transfer.peer, Arrivals.new()).add(transfer.number) {
    @hold(object, transfer)
  }

  @acknowledge(object, transfer)
}

fn Node.hold(edit self, object: ObjectId, transfer: Transfer) {
  proved require @has_arrived(object, transfer) and @withholds_receipt(object, transfer)
  proved require not @burials.has(transfer.peer)

  if not @heap.entries.has(object) { @register(object, transfer) }

  // These steps keep the proof that no fields change quick.
  prove identical(@heap, old @heap) and @id == old @id
  prove object.owner != @id or (old @heap).entries.has(object)
  @heap.hold(object)
  prove every other, _ in @heap.entries { other == object or (old @heap).entries.has(other) }
}

// Sends the receipt for a reference, unless that has to wait for a registration's answer.
fn Node.acknowledge(edit self, object: ObjectId, transfer: Transfer) {
  proved require @has_arrived(object, transfer) and not @burials.has(transfer.peer)

  if edit @owed_receipts.get(object) is some(owed) {
    owed.add(transfer)
  } else {
    @post(transfer.peer, :receipt(transfer.number))
  }
}

fn Node.end_transfer(edit self, transfer: Transfer) {
  proved require @has_heard(transfer.peer, :receipt(transfer.number))
    or @has_written_off(transfer.peer)

  object = @transfers.swap_remove(transfer) else return
  @heap.end_transfer(object)
}

fn Node.register(edit self, object: ObjectId, transfer: Transfer) {
  proved require @has_arrived(object, transfer) and @withholds_receipt(object, transfer)
  proved require not @heap.entries.has(object) and not @burials.has(transfer.peer)

  if object.owner == @id {
    panic("an object was freed while a reference to it was in transit")
  }

  if @burials.has(object.owner) { return }  // It's lost.
  number = @next_number()
  @post(object.owner, :register(object, number))
  @registrations[object] = number
  @owed_receipts[object] = Set.of([transfer])
}

fn Node.release(edit self, object: ObjectId) {
  proved require not @heap.entries.has(object)

  number = @registrations.swap_remove(object) else panic("each remote object is registered")
  @unanswered_releases.add((object, number))
  @post(object.owner, :release(object, number))
  @send_receipts(object)
}

fn Node.send_receipts(edit self, object: ObjectId) {
  proved require @needs_no_protection(object)

  owed = @owed_receipts.swap_remove(object) else return
  @orphans.swap_remove(object)
  for transfer in owed { @post(transfer.peer, :receipt(transfer.number)) }
}

// Handles the node's messages to itself, and frees or releases whatever is left with no references.
fn Node.settle(edit self) {
  loop {
    invariant keeps_holds(old @heap, @heap) and keeps_fields(old @heap, @heap, @id)

    if @to_self.pop_front() is some(message) {
      @handle(@id, message)
      continue
    }

    @sweep()
    @answer_inquiries()
    if @to_self.is_empty() { return }
  }
}

fn Node.sweep(edit self) {
  for object in @heap.sweep() {
    if object.owner == @id {
      @output.events.push(:freed(object, :unreferenced))
    } else if not @burials.has(object.owner) {
      @release(object)
    }
  }
}

fn Node.post(edit self, to: NodeId, take message: Message) {
  proved require @may_say(to, message)
  proved require @stands_by(to, message)

  @said = proof_only(@said.with_key(Envelope { from: @id, to, message }))
  if to == @id {
    @to_self.push_back(message)
  } else {
    @output.envelopes.push(Envelope { from: @id, to, message })
  }
}

fn Node.next_number(edit self) -> Int {
  @last_number += 1
  @last_number
}
