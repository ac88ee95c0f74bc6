// A collection, which gives the nodes their rounds until nothing more can be freed.
part of cluster

// Gives every node a round. Returns false if nothing more can be freed while the network stays as
// it is, and a collection calls this until then.
pub fn Cluster.collect_some(edit self) -> Bool {
  before = @progress()
  @deliver_all()

  // The script's own messages have had their turn, and the rest are the collection's. The traces
  // that the timeout ends are still the script's, so their verdicts are news.
  catching_up = Filter { skips_repeats: true }
  @time_out(catching_up)
  @deliver_all(catching_up)

  in_rounds = Filter { skips_repeats: true, hides_verdicts: not @is_verbose }
  for id in @machines.ids() { @run_round(id, in_rounds) }
  @progress() != before
}

// Has a node survey its suspects, and trace those that look dead, one at a time.
fn Cluster.run_round(edit self, id: NodeId, filter: Filter) {
  @run(id, node => node.begin_round(), filter)
  var has_more = true
  while has_more {
    @deliver_all(filter)
    @run(id, node => { has_more = node.continue_round() }, filter)
  }
}

// A round in which a single message was lost may do better the next time.
fn Cluster.progress(self) -> Int { @freed.size + @network.single_losses }
