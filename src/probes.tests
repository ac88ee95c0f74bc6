import ./holders { Notice }

const here = NodeId(0)
const there = NodeId(1)

fn object(serial: Int) -> ObjectId { ObjectId { owner: here, serial } }

// Each object has a field for the next, and only the first is held, by the other node.
fn remotely_held_chain(size: Int) -> Heap {
  var heap = Heap.new()
  for serial in 0..size { heap.hold(object(serial)) }
  for serial in 1..size { heap.link(object(serial - 1), object(serial)) }
  heap.hear(object(0), Notice { node: there, number: 1, is_release: false })
  for serial in 0..size { heap.let_go(object(serial)) }
  heap
}

test "an answer follows local referrers back to a remote holder" {
  [(_, :unanchored(second)), (_, :unanchored(first))] =
    answer(remotely_held_chain(2), here, [object(1)]) else panic("expected two sightings")
  expect second.sources == [Place { node: here, object: object(0) }]
  expect first.sources == [Place { node: there, object: object(0) }]
}

test "an answer goes no farther back than an anchor, or an entry that has gone" {
  var heap = remotely_held_chain(3)
  heap.begin_transfer(object(1))
  expect answer(heap, here, [object(2)]).last() == (object(1), :anchored)
  expect answer(heap, here, [object(9), object(2)]) == [
    (object(9), :gone),
    (object(2), inspect(heap, Place { node: here, object: object(2) })),
    (object(1), :anchored),
  ]
}

test "the budget limits what's added, and not what was asked" {
  heap = remotely_held_chain(200)
  expect answer(heap, here, [object(199)]).size == 1 + extra_budget / 2
  expect answer(heap, here, heap.entries.keys()).size == 200
}

test "a change that's undone is still a change" {
  var heap = remotely_held_chain(2)
  seen = [(object(1), heap.entries[object(1)].version)]
  expect find_change(heap, seen) is none
  heap.hold(object(1))
  heap.let_go(object(1))
  expect find_change(heap, seen) == object(1)
}

test "what the node's program can reach isn't suspected" {
  var heap = remotely_held_chain(4)
  heap.hold(object(2))
  heap.hold(ObjectId { owner: there, serial: 1 })
  expect suspects(heap, here) == [object(0), object(1)]
}
