// Several nodes, joined by the simulated network.
import ./heap { Entry }
import ./ids { NodeId, ObjectId }
import ./messages { Envelope }
import ./network { Fate, Fault, Network }
import ./node { Cause, Node, Transfer, Verdict }

// Something that a node's program does.
pub type Action =
  | send(object: ObjectId, from: NodeId, to: NodeId)
  | drop(object: ObjectId, at: NodeId)
  | link(from: ObjectId, to: ObjectId)
  | unlink(from: ObjectId, to: ObjectId)
  | load(from: ObjectId, to: ObjectId)

pub type News = message(Envelope, Fate) | verdict(suspect: ObjectId, Verdict)

pub type Cluster {
  pub readonly nodes: List<Node> = [],
  network: Network = Network.new(),
  pub readonly freed: Map<ObjectId, Cause> = Map(),  // in the order they went
  pub readonly last_verdicts: Map<ObjectId, Verdict> = Map(),
  news: List<News> = [],
  records_traffic: Bool,  // and with it the verdicts of rounds, which are otherwise no news
  is_in_round: Bool = false,
}

pub fn Cluster.new(records_traffic: Bool = false) -> Cluster { Cluster { records_traffic } }

pub fn Cluster.add_node(edit self) -> NodeId {
  id = NodeId(@nodes.size)
  @nodes.push(Node.new(id))
  id
}

// What has happened since the last call.
pub fn Cluster.take_news(edit self) -> List<News> { replace(edit @news, []) }

pub fn Cluster.is_allocated(self, object: ObjectId) -> Bool {
  @nodes[Int(object.owner)].heap.entries.has(object)
}

pub fn Cluster.allocated(self) -> List<ObjectId> {
  @nodes.flat_map(node => node.heap.entries.keys().filter(object => object.owner == node.id))
}

// The owner's entry for an object that's allocated.
pub fn Cluster.entry(self, object: ObjectId) -> read Entry {
  @nodes[Int(object.owner)].heap.entries[object]
}

// Whether this sender's reference has reached its receiver.
pub fn Cluster.has_arrived(self, from: NodeId, transfer: Transfer) -> Bool {
  @nodes[Int(transfer.peer)].has_received(Transfer { peer: from, number: transfer.number })
}

pub fn Cluster.is_in_transit(self, object: ObjectId, to: NodeId) -> Bool {
  @nodes.any(
    node => node.transfers.any(
      (transfer, sent) => sent == object
        and transfer.peer == to
        and not @has_arrived(node.id, transfer)
    )
  )
}

pub fn Cluster.create(edit self, at: NodeId) -> ObjectId { @nodes[Int(at)].create() }

pub fn Cluster.act(edit self, action: Action) {
  match action {
    :send(object, from, to) => @run(from, node => node.send(object, to))
    :drop(object, at) => @run(at, node => node.let_go(object))
    :link(from, to) => @run(from.owner, node => node.link(from, to))
    :unlink(from, to) => @run(from.owner, node => node.unlink(from, to))
    :load(from, to) => @run(from.owner, node => node.load(from, to))
  }
}

pub fn Cluster.begin_trace(edit self, suspect: ObjectId) {
  @run(suspect.owner, node => node.begin_trace(suspect))
}

pub fn Cluster.apply(edit self, fault: Fault) { @network.apply(fault) }

// Lets the next message come up. Returns false if there's none.
pub fn Cluster.step(edit self) -> Bool {
  (envelope, fate) = @network.next() else return false
  if @records_traffic { @news.push(:message(envelope, fate)) }
  if fate is :delivered {
    @run(envelope.to, node => node.receive(envelope.from, envelope.message))
  }

  true
}

pub fn Cluster.deliver_all(edit self) {
  while @step() {}
}

// Fires every node's timer.
pub fn Cluster.time_out(edit self) {
  for index in 0..@nodes.size {
    @run(NodeId(index), node => {
      node.give_up_traces()
      node.resend()
    })
  }
}

// Goes on until nothing more can be freed while the network stays as it is.
pub fn Cluster.collect(edit self) {
  loop {
    before = @progress()
    @deliver_all()
    @time_out()
    @deliver_all()
    for index in 0..@nodes.size { @run_round(NodeId(index)) }
    if @progress() == before { return }
  }
}

// Has a node survey its suspects, and trace those that look dead, one at a time.
fn Cluster.run_round(edit self, id: NodeId) {
  @is_in_round = true
  @run(id, node => node.begin_round())
  var has_more = true
  while has_more {
    @deliver_all()
    @run(id, node => { has_more = node.continue_round() })
  }

  @is_in_round = false
}

// A round in which a single message was lost may do better the next time.
fn Cluster.progress(self) -> Int { @freed.size + @network.single_losses }

// Has one node do something, and passes on what comes of it.
fn Cluster.run<E>(edit self, id: NodeId, work: fn(edit Node) fails E) {
  edit node = @nodes[Int(id)]
  work(edit node)
  var output = node.take_output()
  for envelope in take output.envelopes { @network.post(envelope) }
  for event in output.events {
    match event {
      :freed(object, cause) => @freed[object] = cause
      :concluded(suspect, verdict) => {
        @last_verdicts[suspect] = verdict
        if @records_traffic or not @is_in_round { @news.push(:verdict(suspect, verdict)) }
      }
    }
  }
}
