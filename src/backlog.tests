import ./ids { ObjectId }
import ./messages { Message }

const a = NodeId(0)
const b = NodeId(1)
const x = ObjectId { owner: b, serial: 1 }

fn to_b(take message: Message) -> Envelope { Envelope { from: a, to: b, message } }
fn to_a(take message: Message) -> Envelope { Envelope { from: b, to: a, message } }

test "a request is a repeat just while it or its reply is delayed" {
  (request, reply, next, is_next_a_repeat) = each<(Message, Message, Message, Bool)>(
    (:reference(x, 1), :receipt(1), :reference(x, 2), false),
    (:register(x, 1), :registered(x, 1), :register(x, 2), false),
    (:release(x, 1), :released(x, 1), :release(x, 2), false),
    (:inquire(1), :cleared(1), :inquire(2), false),
    (:probe(1, [x]), :answer(1, []), :probe(2, []), true),
    (:recheck(1, []), :confirm(1), :recheck(2, []), true),
  )
  delayed = each(to_b(request), to_a(reply))
  var backlog = Backlog.new()
  backlog.add(delayed)
  expect backlog.is_repeat(to_b(request))
  expect backlog.is_repeat(to_b(next)) == is_next_a_repeat
  expect not backlog.is_repeat(to_a(reply)) and not backlog.is_repeat(to_a(request))
  expect not backlog.is_repeat(Envelope { from: a, to: b.next_life(), message: request })

  backlog.remove(delayed)
  expect not backlog.is_repeat(to_b(request))
}

test "a delayed `changed` doesn't hold up the next recheck" {
  var backlog = Backlog.new()
  backlog.add(to_a(:changed(1, x)))
  expect not backlog.is_repeat(to_b(:recheck(2, [])))
}

fn verdict(serials: [Int]) -> Envelope {
  to_b(:free(x, serials.map(serial => ObjectId { owner: b, serial })))
}

test "a verdict is a repeat if delayed ones name most of its objects" {
  var backlog = Backlog.new()
  backlog.add(verdict([1, 2]))
  expect backlog.is_repeat(verdict([1, 2, 3]))
  expect not backlog.is_repeat(verdict([1, 2, 3, 4]))
}
