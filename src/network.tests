const a = NodeId(0)
const b = NodeId(1)
const route = Route { kind: :receipt, from: a.machine(), to: b.machine() }

// Holds receipts 0 and 1 on `route`, and then receipt 2 going the other way.
fn network_with(faults: [Fault]) -> Network {
  var network = Network.new()
  for fault in faults { network.apply(fault) }
  network.post(Envelope { from: a, to: b, message: :receipt(0) })
  network.post(Envelope { from: a, to: b, message: :receipt(1) })
  network.post(Envelope { from: b, to: a, message: :receipt(2) })
  network
}

fn Network.drain(edit self) -> List<Int> {
  var numbers = List<Int>()
  while @next() is some((envelope, fate)) {
    if fate is :delivered and envelope.message is :receipt(number) { numbers.push(number) }
  }

  numbers
}

fn delivered_with(faults: [Fault]) -> List<Int> {
  var network = network_with(faults)
  network.drain()
}

test "each fault strikes just its own messages" {
  expect delivered_with([]) == [0, 1, 2]
  expect delivered_with([:lose(route)]) == [1, 2]
  expect delivered_with([:lose(route), :lose(route)]) == [2]
  expect delivered_with([:lose(Route { ..route, kind: :release })]) == [0, 1, 2]
  expect delivered_with([:duplicate(route)]) == [0, 1, 2, 0]
  expect delivered_with([:silence(route.to)]) == []
  expect delivered_with([:silence(route.to), :wake(route.to)]) == [0, 1, 2]
}

test "delayed messages come when their route resumes" {
  var network = network_with([:delay(route)])
  expect network.drain() == [2]
  network.apply(:delay(route))
  network.apply(:resume(route))
  expect network.drain() == [0, 1]
}

test "a crashed node gets nothing, but what it had sent still comes until it's buried" {
  var network = network_with([])
  network.crash(a)
  var later = copy network
  expect network.drain() == [0, 1]
  later.bury(a)
  expect later.drain() == []
}
