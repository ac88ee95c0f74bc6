fn object(serial: Int) -> ObjectId { ObjectId { owner: NodeId(0), serial } }

// Objects 0 to size - 1, all held, each with a field for the next.
fn chain(size: Int) -> Heap {
  var heap = Heap.new()
  for serial in 0..size { heap.hold(object(serial)) }
  for serial in 1..size { heap.link(object(serial - 1), object(serial)) }
  heap
}

test "a chain goes with its first object" {
  var heap = chain(3)
  heap.let_go(object(1))
  heap.let_go(object(2))
  expect heap.sweep() == []
  heap.let_go(object(0))
  expect heap.sweep() == [object(0), object(1), object(2)]
}

test "a cycle isn't swept" {
  var heap = chain(2)
  heap.link(object(1), object(0))
  heap.let_go(object(0))
  heap.let_go(object(1))
  expect heap.sweep() == []
  heap.unlink(object(1), object(0))
  expect heap.sweep() == [object(0), object(1)]
}

test "each transfer keeps its object until it ends" {
  var heap = chain(1)
  heap.begin_transfer(object(0))
  heap.begin_transfer(object(0))
  heap.let_go(object(0))
  heap.end_transfer(object(0))
  expect heap.sweep() == []
  heap.end_transfer(object(0))
  expect heap.sweep() == [object(0)]
}

test "a holder keeps an object, and a late release doesn't even change its version" {
  var heap = chain(1)
  heap.hear(object(0), Notice { node: NodeId(1), number: 2, is_release: false })
  heap.let_go(object(0))
  version = heap.entries[object(0)].version
  heap.hear(object(0), Notice { node: NodeId(1), number: 1, is_release: true })
  expect heap.sweep() == [] and heap.entries[object(0)].version == version
  heap.hear(object(0), Notice { node: NodeId(1), number: 2, is_release: true })
  expect heap.sweep() == [object(0)]
}
