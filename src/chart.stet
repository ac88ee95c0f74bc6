// What a survey knows: which places lead to which, which have yet to answer, and the obstacle that
// a trace from each would meet.
import ./ids { NodeId, Place }
import ./probes { Finding }
import ./trace { Obstacle }

pub type Chart {
  // each place that it has met, and those that it leads to
  pub readonly targets: Map<Place, List<Place>> = Map(),
  unanswered: Set<Place> = Set(),
  unasked: List<Place> = [],
  unmarked: List<Obstacle> = [],  // Marking has to wait until all the targets are known.
  pub readonly marks: Map<Place, Obstacle> = Map(),
}

pub fn Chart.new() -> Chart { Chart {} }

// A place that's new has to be asked about.
pub fn Chart.meet(edit self, place: Place) {
  if @targets.has(place) { return }
  @targets[place] = []
  @unanswered.add(place)
  @unasked.push(place)
}

// Does nothing for a place that it hasn't met, or that's known to be behind an obstacle.
pub fn Chart.ask_again(edit self, place: Place) {
  if not @targets.has(place) or @marks.has(place) { return }
  if @unanswered.add(place) { @unasked.push(place) }
}

pub fn Chart.has_unasked(self) -> Bool { not @unasked.is_empty() }

pub fn Chart.take_unasked(edit self) -> List<Place> {
  replace(edit @unasked, []).filter(place => @unanswered.has(place))
}

// Returns false if it wasn't waiting for this answer.
pub fn Chart.stop_awaiting(edit self, place: Place) -> Bool { @unanswered.swap_remove(place) }

// Adds what a place's first answer says, and goes on backward from there.
pub inline fn Chart.extend(edit self, place: Place, finding: Finding) {
  match finding {
    :anchored => @add_obstacle(Obstacle { reason: :anchored, place })
    :gone => @add_obstacle(Obstacle { reason: :changed, place })
    :unanchored(sighting) => for source in sighting.sources {
      @meet(source)
      @targets[source].push(place)
    }
  }
}

pub fn Chart.add_obstacle(edit self, obstacle: Obstacle) { @unmarked.push(obstacle) }

pub fn Chart.add_silent_node(edit self, node: NodeId) {
  for place in @targets.keys() {
    if place.node == node { @add_obstacle(Obstacle { reason: :silent, place }) }
  }
}

// Marks whatever each obstacle leads to. A place that hasn't answered by now counts as silent.
pub fn Chart.mark_all(edit self) {
  for place in replace(edit @unanswered, Set()) {
    @add_obstacle(Obstacle { reason: :silent, place })
  }

  for obstacle in replace(edit @unmarked, []) { @mark(obstacle) }
}

fn Chart.mark(edit self, obstacle: Obstacle) {
  var places: List<Place> = [obstacle.place]
  while places.pop() is some(place) {
    if @marks.has(place) { continue }
    @marks[place] = obstacle
    if @targets.get(place) is some(targets) { places.extend(targets) }
  }
}
