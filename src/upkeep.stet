// Keeps a survey's chart up to date with what its round frees.
//
// What a trace frees lets go of other objects, and if those releases don't arrive, every trace that
// comes to one stops there. To find them first, this asks again wherever something may have gone.
import ./chart { Chart }
import ./ids { Place }
import ./probes { Finding }
import ./trace { Obstacle, Trace }

pub type Upkeep {
  gone: Set<Place> = Set(),
  source_counts: Map<Place, Int> = Map(),  // how many of each place's sources aren't in `gone`
}

// Anything may have gone already, so it starts by asking everywhere.
pub fn Upkeep.begin(edit chart: Chart) -> Upkeep {
  var upkeep = Upkeep {}
  for _, targets in chart.targets {
    for target in targets { upkeep.source_counts.increment(target) }
  }

  for place in chart.targets.keys() { chart.ask_again(place) }
  upkeep
}

// Learns from the answer of a place that was asked again.
pub fn Upkeep.note(edit self, edit chart: Chart, place: Place, finding: Finding) {
  match finding {
    :anchored => chart.add_obstacle(Obstacle { reason: :anchored, place })
    :gone => @note_gone(edit chart, place)
    :unanchored(sighting) => for source in sighting.sources {
      if @gone.has(source) {
        chart.add_obstacle(Obstacle { reason: :changed, place: source })
      }
    }
  }
}

// Whatever the trace found dead may have gone.
pub fn Upkeep.note_dead(self, edit chart: Chart, tracing: Trace) {
  for place, _ in tracing.sighted { @ask_unless_gone(edit chart, place) }
}

// A place that has gone is an obstacle only if its owner still lists it, so the owner is asked. Any
// other target stays until its last source goes, and asking sooner would list the rest each time.
fn Upkeep.note_gone(edit self, edit chart: Chart, place: Place) {
  @gone.add(place)
  for target in copy chart.targets[place] {
    @source_counts[target] -= 1
    if target.node != place.node or @source_counts[target] == 0 {
      @ask_unless_gone(edit chart, target)
    }
  }
}

fn Upkeep.ask_unless_gone(self, edit chart: Chart, place: Place) {
  if not @gone.has(place) { chart.ask_again(place) }
}
