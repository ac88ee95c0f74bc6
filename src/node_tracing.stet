// The messages that a node sends for its own surveys and traces.
part of node

// A round starts with a survey of the node's suspects.
pub fn Node.begin_round(edit self) {
  @survey = Survey.new(@next_number(), probes.suspects(@heap, @id))
  @advance_survey()
  @settle()
}

// Brings the survey up to date or begins the round's next trace, or else ends the round and returns
// false. The node's timer calls this, when the survey or the last trace has had its time.
pub fn Node.continue_round(edit self) -> Bool {
  @give_up_traces()
  if @survey is some(survey) and survey.has_unasked() {
    @advance_survey()
    @settle()
    return true
  }

  if @begin_joint_trace() { return true }
  while edit @survey is some(survey) and survey.next_suspect() is some((suspect, obstacle)) {
    if not @heap.entries.has(suspect) { continue }
    found = obstacle else {
      @begin_trace(suspect)
      return true
    }

    @output.events.push(:concluded(suspect, :spared(found)))
  }

  @survey = none
  false
}

// Returns false if the survey doesn't call for one.
fn Node.begin_joint_trace(edit self) -> Bool {
  edit survey = @survey else return false
  suspects = survey.take_joint_suspects().filter(object => @heap.entries.has(object))
  if suspects.is_empty() { return false }
  @begin_trace(suspects[0], suspects[1..])
  true
}

fn Node.advance_survey(edit self) {
  edit survey = @survey else return
  @probe(copy survey.number, survey.take_unasked())
}

fn Node.note_answer(edit self, from: NodeId, number: Int, findings: [(ObjectId, Finding)]) {
  proved require @has_heard(from, :answer(number, findings))

  if edit @survey is some(survey) and survey.number == number {
    for (object, finding) in findings { survey.note(Place { node: from, object }, finding) }
    @advance_survey()
    return
  }

  @update_trace(number, tracing => tracing.note_all(from, findings))
}

fn Node.note_confirmation(edit self, from: NodeId, number: Int) {
  proved require @has_heard(from, :confirm(number))

  @update_trace(number, tracing => tracing.confirm(from))
}

fn Node.note_change(edit self, number: Int, place: Place) {
  // The trace ends, and sends no verdict.
  claim not @traces.has(number)
  claim if (old @traces).get(number) is some(tracing) and tracing.is_open() { @said == old @said }

  @update_trace(number, tracing => tracing.stop(:changed, place))
}

pub fn Node.begin_trace(edit self, suspect: ObjectId, others: [ObjectId] = []) {
  require suspect.owner == @id

  number = @next_number()

  // The number is new, so no other trace's confirmation can count for this one.
  prove not @traces.has(number) and every envelope: Envelope {
    if @said.has(envelope) and envelope.message is :recheck(earlier, _) { earlier < number }
  }

  @traces[number] = Trace.new(suspect, others)
  @advance(number)
  @settle()
}

// A probe is never repeated. A later trace can try again.
pub fn Node.give_up_traces(edit self) {
  claim every number: Int { not @traces.has(number) }

  for number in @traces.keys() { @give_up(number) }
}

fn Node.give_up(edit self, number: Int) {
  // The trace ends, and sends no verdict.
  claim every other, _ in @traces { other != number and (old @traces).has(other) }
  claim if (old @traces).get(number) is some(tracing) and tracing.is_open() { @said == old @said }

  @update_trace(number, tracing => tracing.give_up())
}

// Does nothing if the trace has ended.
fn Node.update_trace(edit self, number: Int, update: fn(edit Trace)) {
  edit tracing = @traces.get(number) else return
  update(edit tracing)
  @advance(number)
}

fn Node.advance(edit self, number: Int) {
  claim if (old @traces).get(number) is some(tracing) and not tracing.is_open() {
    not @traces.has(number)
  }

  claim if (old @traces).get(number) is some(tracing) and tracing.stage is :stopped(_) {
    @said == old @said
  }

  claim @last_number == old @last_number

  if @traces[number].stage is :probing { @ask(number) }
  match copy @traces[number].stage {
    :probing | :rechecking => {}
    :dead => match @find_lookup(@traces[number]) {
      some(place) => @spare(@end_trace(number), Obstacle { reason: :changed, place })
      none => @send_verdict(number)
    }
    :stopped(obstacle) => @spare(@end_trace(number), obstacle)
  }
}

// Returns a place that the node's program has looked up since the trace saw it. The node confirms
// its own trace at once, so a lookup can come after that and before the verdict.
pub fn Node.find_lookup(self, tracing: Trace) -> Place? {
  claim (result is none) == @has_no_lookup_since(tracing)

  if @lookups.is_empty() { return none }  // only to save time
  for place, sighting in tracing.sighted {
    if place.node == @id
        and @lookups.get(place.object) is some(version)
        and version > sighting.version {
      return place
    }
  }

  none
}

fn Node.ask(edit self, number: Int) {
  @probe(number, @traces[number].take_unasked())
  if not @traces[number].begin_recheck() { return }
  for node, objects in by_node(@traces[number].sighted.keys()) {
    versions =
      objects.map(object => (object, @traces[number].sighted[Place { node, object }].version))

    // These steps keep the proof of the recheck's rule quick.
    prove every place, _ in @traces[number].sighted {
      if place.node == node { objects.has(place.object) }
    }

    prove every object in objects {
      versions.has((object, @traces[number].sighted[Place { node, object }].version))
    }

    @post(node, :recheck(number, versions))
  }
}

fn Node.probe(edit self, number: Int, places: [Place]) {
  for node, objects in by_node(places) { @post(node, :probe(number, objects)) }
}

fn Node.end_trace(edit self, number: Int) -> Trace {
  tracing = @traces.swap_remove(number) else panic("only an open trace advances")
  if edit @survey is some(survey) { survey.note_end(tracing) }
  tracing
}

// An owner that misses this message keeps its objects until a release or another trace frees them.
fn Node.send_verdict(edit self, number: Int) {
  proved require @traces.get(number) is some(tracing) and tracing.stage is :dead
  proved require @has_no_lookup_since(@traces[number])
  claim not @traces.has(number)

  suspect = @traces[number].suspect.object
  owned = @traces[number].sighted.keys().filter(place => place.node == place.object.owner)
  @output.events.push(:concluded(suspect, :dead(owned.size)))
  for node, objects in by_node(owned) {
    invariant identical(@traces, old @traces)

    prove every object in objects { owned.has(Place { node, object }) }
    prove every object in objects {
      object.owner == node and @traces[number].sighted.has(Place { node, object })
    }

    @post(node, :free(suspect, objects))
  }

  _ = @end_trace(number)
}

fn Node.spare(edit self, tracing: Trace, obstacle: Obstacle) {
  @output.events.push(:concluded(tracing.suspect.object, :spared(obstacle)))
}

fn by_node(places: [Place]) -> Map<NodeId, List<ObjectId>> {
  claim every place: Place {
    places.has(place) == (result.get(place.node) is some(objects) and objects.has(place.object))
  }

  var groups = Map<NodeId, List<ObjectId>>()
  for place in places { groups.get_or_insert(place.node, []).push(place.object) }
  groups
}
