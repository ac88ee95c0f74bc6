import ./ids { NodeId }
import ./probes { Sighting }

fn object(serial: Int) -> ObjectId { ObjectId { owner: NodeId(0), serial } }
fn place(serial: Int) -> Place { Place { node: NodeId(0), object: object(serial) } }

fn kept_by(serials: [Int]) -> Finding {
  :unanchored(Sighting { version: 1, sources: serials.map(place) })
}

test "an obstacle marks what it leads to, and not the garbage beside it" {
  var survey = Survey.new(1, [object(0), object(1), object(2)])
  expect survey.take_unasked() == [place(0), place(1), place(2)]
  survey.note(place(0), kept_by([1, 3]))
  survey.note(place(1), kept_by([1]))
  survey.note(place(2), kept_by([4]))
  expect survey.take_unasked() == [place(3), place(4)]
  survey.note(place(3), :anchored)

  expect survey.next_suspect() == (object(0), Obstacle { reason: :anchored, place: place(3) })
  expect survey.next_suspect() == (object(1), none)
  expect survey.next_suspect() == (object(2), Obstacle { reason: :silent, place: place(4) })
  expect survey.next_suspect() is none
}
