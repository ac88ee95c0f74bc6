import ./ids { NodeId }
import ./probes { Sighting }

fn object(serial: Int) -> ObjectId { ObjectId { owner: NodeId(0), serial } }
fn place(serial: Int) -> Place { Place { node: NodeId(0), object: object(serial) } }

fn led_to_by(sources: [Place]) -> Finding { :unanchored(Sighting { version: 1, sources }) }
fn kept_by(serials: [Int]) -> Finding { led_to_by(serials.map(place)) }

test "an obstacle marks what it leads to, and not the garbage beside it" {
  var survey = Survey.new(1, [object(0), object(1), object(2)])
  expect survey.take_unasked() == [place(0), place(1), place(2)]
  survey.note(place(0), kept_by([1, 3]))
  survey.note(place(1), kept_by([1]))
  survey.note(place(2), kept_by([4]))
  expect survey.take_unasked() == [place(3), place(4)]
  survey.note(place(3), :anchored)

  expect survey.next_suspect() == (object(0), Obstacle { reason: :anchored, place: place(3) })
  expect survey.next_suspect() == (object(1), none)
  expect survey.next_suspect() == (object(2), Obstacle { reason: :silent, place: place(4) })
  expect survey.next_suspect() is none
}

test "once a trace has met a change, the survey asks again wherever something may have gone" {
  // The suspect has a holder, at which two objects have fields for it.
  there = NodeId(1)
  holder = Place { node: there, object: object(1) }
  first = Place { node: there, object: ObjectId { owner: there, serial: 1 } }
  second = Place { node: there, object: ObjectId { owner: there, serial: 2 } }
  var survey = Survey.new(1, [object(1)])
  survey.note(place(1), led_to_by([holder]))
  survey.note(holder, led_to_by([first, second]))
  for source in [first, second] { survey.note(source, led_to_by([source])) }
  expect survey.take_unasked() == []

  var stopped = Trace.new(object(0))
  stopped.note(place(0), :gone)
  survey.note_end(stopped)
  expect survey.take_unasked() == [place(1), holder, first, second]
  survey.note(place(1), led_to_by([holder]))
  survey.note(holder, led_to_by([first, second]))
  survey.note(first, :gone)
  expect not survey.has_unasked()
  survey.note(second, :gone)
  expect survey.take_unasked() == [holder]
  survey.note(holder, :gone)
  expect survey.take_unasked() == [place(1)]

  // The holder is an obstacle only if its release hasn't arrived.
  (finding, obstacle) = each<(Finding, Obstacle?)>(
    (led_to_by([holder]), Obstacle { reason: :changed, place: holder }),
    (kept_by([1]), none),
  )
  survey.note(place(1), finding)
  expect survey.next_suspect() == (object(1), obstacle)
}
