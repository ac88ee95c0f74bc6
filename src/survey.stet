// A node's first look at all of its suspects at once, which says which are worth a trace.
//
// Tracing each of them would cover the same live objects over and over. A survey probes each place
// once, and marks whatever an obstacle leads to. It never frees anything, so if it's out of date,
// the worst that it can do is to waste a trace, or to spare an object until the next round.
//
// The round's own traces can put it out of date. Once one of them has met a changed reference, an
// `Upkeep` takes over the answers.
import ./chart { Chart }
import ./ids { ObjectId, Place }
import ./probes { Finding }
import ./trace { Obstacle, Trace }
import ./upkeep { Upkeep }

pub type Survey {
  pub readonly number: Int,  // for its probes, as a trace has
  suspects: Deque<ObjectId>,
  chart: Chart = Chart.new(),
  upkeep: Upkeep? = none,
  traced_count: Int = 0,  // the places that single traces have covered since the last joint one
}

pub fn Survey.new(number: Int, suspects: [ObjectId]) -> Survey {
  var survey = Survey { number, suspects: Deque.of(suspects) }
  for object in suspects { survey.chart.meet(object.at_owner()) }
  survey
}

pub fn Survey.has_unasked(self) -> Bool { @chart.has_unasked() }

// The places that haven't been probed yet, which the caller now has to probe.
pub fn Survey.take_unasked(edit self) -> List<Place> { @chart.take_unasked() }

pub fn Survey.note(edit self, place: Place, finding: Finding) {
  if not @chart.stop_awaiting(place) { return }
  if edit @upkeep is some(upkeep) {
    upkeep.note(edit @chart, place, finding)
  } else {
    @chart.extend(place, finding)
  }
}

// Learns from one of the round's traces, once that has ended.
pub fn Survey.note_end(edit self, tracing: Trace) {
  if not tracing.is_joint { @traced_count += tracing.sighted.size }
  match tracing.stage {
    :dead => if @upkeep is some(upkeep) { upkeep.note_dead(edit @chart, tracing) }
    :stopped(obstacle) => @note_obstacle(obstacle, tracing.is_joint)
    :probing | :rechecking => {}
  }
}

fn Survey.note_obstacle(edit self, obstacle: Obstacle, is_joint: Bool) {
  @chart.add_obstacle(obstacle)
  match obstacle.reason {
    :anchored => {}
    :changed => if @upkeep is none { @upkeep = Upkeep.begin(edit @chart) }
    // The next joint trace has to leave that node out, or it would end the same way.
    :silent => if is_joint { @chart.add_silent_node(obstacle.place.node) }
  }
}

// A trace usually frees what it covers, so a round covers each place once. If faults have had the
// traces cover more than that, this returns all the suspects that still look dead, for one joint
// trace. Each of them still gets its own turn afterward, in case that trace stops.
pub fn Survey.take_joint_suspects(edit self) -> List<ObjectId> {
  if @traced_count <= @chart.targets.size { return [] }
  @traced_count = 0
  @chart.mark_all()
  @suspects.filter_map(object => if @chart.marks.has(object.at_owner()) { none } else { object })
}

// Returns the next suspect, with any obstacle that its trace would meet. From the first call on, a
// place that hasn't answered counts as silent.
pub fn Survey.next_suspect(edit self) -> (ObjectId, Obstacle?)? {
  @chart.mark_all()
  object = try @suspects.pop_front()
  (object, @chart.marks.get(object.at_owner()))
}
