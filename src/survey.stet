// A node's first look at all of its suspects at once, which says which are worth a trace.
//
// Tracing each of them would cover the same live objects over and over. A survey probes each place
// once, and marks whatever an obstacle leads to. It never frees anything, so if it's out of date,
// the worst that it can do is to waste a trace, or to spare an object until the next round.
//
// The round's own traces can put it out of date. What they free lets go of other objects, and if
// those releases don't arrive, every trace that comes to one stops there. So once a trace has met a
// changed reference, the survey keeps up with what goes, by asking again where something may have.
import ./ids { ObjectId, Place }
import ./probes { Finding }
import ./trace { Obstacle, Trace }

pub type Survey {
  pub readonly number: Int,  // for its probes, as a trace has
  suspects: Deque<ObjectId>,
  // each place that it has met, and those that it leads to
  targets: Map<Place, List<Place>> = Map(),
  unanswered: Set<Place> = Set(),
  unasked: List<Place> = [],
  unmarked: List<Obstacle> = [],  // Marking has to wait until all the targets are known.
  marks: Map<Place, Obstacle> = Map(),
  traced_count: Int = 0,  // the places that single traces have covered since the last joint one

  is_keeping_up: Bool = false,
  gone: Set<Place> = Set(),
  source_counts: Map<Place, Int> = Map(),  // how many of each place's sources aren't in `gone`
}

pub fn Survey.new(number: Int, suspects: [ObjectId]) -> Survey {
  var survey = Survey { number, suspects: Deque.of(suspects) }
  for object in suspects { survey.meet(object.at_owner()) }
  survey
}

fn Survey.meet(edit self, place: Place) {
  if @targets.has(place) { return }
  @targets[place] = []
  @unanswered.add(place)
  @unasked.push(place)
}

pub fn Survey.note(edit self, place: Place, finding: Finding) {
  if not @unanswered.swap_remove(place) { return }
  match finding {
    :anchored => @add_obstacle(Obstacle { reason: :anchored, place })
    :gone if @is_keeping_up => @note_gone(place)
    :gone => @add_obstacle(Obstacle { reason: :changed, place })
    :unanchored(sighting) if @is_keeping_up => for source in sighting.sources {
      if @gone.has(source) { @add_obstacle(Obstacle { reason: :changed, place: source }) }
    }
    :unanchored(sighting) => for source in sighting.sources {
      @meet(source)
      @targets[source].push(place)
    }
  }
}

// A place that has gone is an obstacle only if its owner still lists it, so the owner is asked. Any
// other target stays until its last source goes, and asking sooner would list the rest each time.
fn Survey.note_gone(edit self, place: Place) {
  @gone.add(place)
  for target in copy @targets[place] {
    @source_counts[target] -= 1
    if target.node != place.node or @source_counts[target] == 0 { @ask_again(target) }
  }
}

fn Survey.ask_again(edit self, place: Place) {
  if not @targets.has(place) or @marks.has(place) or @gone.has(place) { return }
  if @unanswered.add(place) { @unasked.push(place) }
}

fn Survey.begin_keeping_up(edit self) {
  @is_keeping_up = true
  for _, targets in @targets {
    for target in targets { @source_counts.increment(target) }
  }

  for place in @targets.keys() { @ask_again(place) }
}

fn Survey.add_obstacle(edit self, obstacle: Obstacle) { @unmarked.push(obstacle) }

// Learns from one of the round's traces, once that has ended.
pub fn Survey.note_end(edit self, tracing: Trace) {
  if not tracing.is_joint { @traced_count += tracing.sighted.size }
  if @is_keeping_up and tracing.stage is :dead {
    for place, _ in tracing.sighted { @ask_again(place) }
  }

  :stopped(obstacle) = tracing.stage else return
  @add_obstacle(obstacle)
  if obstacle.reason is :changed and not @is_keeping_up { @begin_keeping_up() }
  if not tracing.is_joint or obstacle.reason is not :silent { return }

  // The next joint trace has to leave that node out, or it would end the same way.
  for place in @targets.keys() {
    if place.node == obstacle.place.node { @add_obstacle(Obstacle { reason: :silent, place }) }
  }
}

// A trace usually frees what it covers, so a round covers each place once. If faults have had the
// traces cover more than that, this returns all the suspects that still look dead, for one joint
// trace. Each of them still gets its own turn afterward, in case that trace stops.
pub fn Survey.take_joint_suspects(edit self) -> List<ObjectId> {
  if @traced_count <= @targets.size { return [] }
  @traced_count = 0
  @mark_all()
  @suspects.filter_map(object => if @marks.has(object.at_owner()) { none } else { object })
}

pub fn Survey.has_unasked(self) -> Bool { not @unasked.is_empty() }

// The places that haven't been probed yet, which the caller now has to probe.
pub fn Survey.take_unasked(edit self) -> List<Place> {
  replace(edit @unasked, []).filter(place => @unanswered.has(place))
}

// Returns the next suspect, with any obstacle that its trace would meet. From the first call on, a
// place that hasn't answered counts as silent.
pub fn Survey.next_suspect(edit self) -> (ObjectId, Obstacle?)? {
  @mark_all()
  object = try @suspects.pop_front()
  (object, @marks.get(object.at_owner()))
}

fn Survey.mark_all(edit self) {
  for place in replace(edit @unanswered, Set()) {
    @add_obstacle(Obstacle { reason: :silent, place })
  }

  for obstacle in replace(edit @unmarked, []) { @mark(obstacle) }
}

fn Survey.mark(edit self, obstacle: Obstacle) {
  var places: List<Place> = [obstacle.place]
  while places.pop() is some(place) {
    if @marks.has(place) { continue }
    @marks[place] = obstacle
    if @targets.get(place) is some(targets) { places.extend(targets) }
  }
}
