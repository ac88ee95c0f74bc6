// A collection, which gives the nodes their rounds until nothing more can be freed.
part of cluster

// Gives every node a round. Returns false if nothing more can be freed while the network stays as
// it is, and a collection calls this until then.
pub fn Cluster.collect_some(edit self) -> Bool {
  before = @progress()
  @deliver_all()

  // The script's own messages have had their turn, and the rest are the collection's.
  @skips_repeats = true
  @time_out()
  @deliver_all()
  for id in @machines.ids() { @run_round(id) }
  @skips_repeats = false

  // Only a fault can have each round confirm or name the same objects again.
  if @network.has_had_fault { @verdicts.file(@machines) }
  @progress() != before
}

// Has a node survey its suspects, and trace those that look dead, one at a time.
fn Cluster.run_round(edit self, id: NodeId) {
  @is_in_round = true
  @run(id, node => node.begin_round())
  var has_more = true
  while has_more {
    @deliver_all()
    @run(id, node => { has_more = node.continue_round() })
  }

  @is_in_round = false
}

// A round in which a single message was lost may do better the next time.
fn Cluster.progress(self) -> Int { @freed.size + @network.single_losses }
