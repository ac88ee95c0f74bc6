// The messages that a node sends for the traces that it begins.
part of node

// Returns the objects to trace. Until the round ends, a trace stops at any place that an earlier
// one found a way from to an obstacle, or each object of a long live chain would trace all of it.
// What it remembers may be out of date, but that can only spare an object until the next round.
pub fn Node.begin_round(edit self) -> List<ObjectId> {
  @known_obstacles = Map()
  probes.suspects(@heap, @id)
}

pub fn Node.end_round(edit self) { @known_obstacles = none }

pub fn Node.begin_trace(edit self, suspect: ObjectId) {
  require suspect.owner == @id

  number = @next_number()
  @traces[number] = Trace.new(suspect)
  @advance(number)
  @settle()
}

// A probe is never repeated. A later trace can try again.
pub fn Node.give_up_traces(edit self) {
  for number in @traces.keys() { @update_trace(number, tracing => tracing.give_up()) }
}

// Does nothing if the trace has ended.
fn Node.update_trace(edit self, number: Int, update: fn(edit Trace)) {
  edit tracing = @traces.get(number) else return
  update(edit tracing)
  @advance(number)
}

fn Node.advance(edit self, number: Int) {
  if @traces[number].stage is :probing { @ask(number) }
  match copy @traces[number].stage {
    :probing | :rechecking => {}
    :dead => @free_dead(@end_trace(number))
    :stopped(last, obstacle) => @spare(@end_trace(number), last, obstacle)
  }
}

fn Node.ask(edit self, number: Int) {
  places = @traces[number].take_unasked()
  if @known_obstacles is some(known)
      and places.first_where(place => known.has(place)) is some(place) {
    @traces[number].stop_behind(place, known[place])
    return
  }

  for node, objects in by_node(places) { @post(node, :probe(number, objects)) }

  if not @traces[number].begin_recheck() { return }
  for node, objects in by_node(@traces[number].sighted.keys()) {
    versions =
      objects.map(object => (object, @traces[number].sighted[Place { node, object }].version))
    @post(node, :recheck(number, versions))
  }
}

fn Node.end_trace(edit self, number: Int) -> Trace {
  @traces.swap_remove(number) else panic("only an open trace advances")
}

// An owner that misses this message keeps its objects until a release or another trace frees them.
fn Node.free_dead(edit self, tracing: Trace) {
  proved require tracing.stage is :dead

  suspect = tracing.suspect.object
  owned = tracing.sighted.keys().filter(place => place.node == place.object.owner)
  @output.events.push(:concluded(suspect, :dead(owned.size)))
  for node, objects in by_node(owned) { @post(node, :free(suspect, objects)) }
}

fn Node.spare(edit self, tracing: Trace, last: Place, obstacle: Obstacle) {
  if edit @known_obstacles is some(known) {
    for place in tracing.path_from(last) { known[place] = obstacle }
  }

  @output.events.push(:concluded(tracing.suspect.object, :spared(obstacle)))
}

fn by_node(places: [Place]) -> Map<NodeId, List<ObjectId>> {
  var groups = Map<NodeId, List<ObjectId>>()
  for place in places { groups.get_or_insert(place.node, []).push(place.object) }
  groups
}
