// The simulated network. Messages come up in the order they were sent, and a fault strikes when its
// message comes up, so a fault can be ordered before the message exists.
import ./backlog { Backlog }
import ./ids { Machine, NodeId, ObjectId }
import ./messages { Envelope, Kind, Message }

// The messages of one kind from one machine to another.
pub data Route { kind: Kind, from: Machine, to: Machine }

pub type Fault =
  | silence(Machine)  // everything to or from it is lost, until it wakes
  | wake(Machine)
  | delay(Route)  // its messages are held back, until it resumes
  | resume(Route)
  | lose(Route)       // its next message
  | duplicate(Route)  // its next message, whose copy goes to the back of the queue

pub type Fate = delivered | delayed | lost

pub type Network {
  queue: Deque<Envelope> = Deque(),
  silent: Set<Machine> = Set(),
  pub readonly crashed: Set<NodeId> = Set(),  // Every message to one of these is lost.
  buried: Set<NodeId> = Set(),                // So is every message from one of these.
  delayed: Map<Route, List<Envelope>> = Map(),
  pub readonly backlog: Backlog = Backlog.new(),  // the requests and replies among those
  to_lose: Map<Route, Int> = Map(),
  to_duplicate: Map<Route, Int> = Map(),
  pub readonly single_losses: Int = 0,  // how many messages were lost to `lose` alone
}

pub fn Network.new() -> Network { Network {} }

pub fn Network.post(edit self, take envelope: Envelope) { @queue.push_back(envelope) }

pub fn Network.apply(edit self, fault: Fault) {
  match fault {
    :silence(machine) => @silent.add(machine)
    :wake(machine) => @silent.swap_remove(machine)
    :delay(route) => if not @delayed.has(route) { @delayed[route] = [] }
    :resume(route) => if @delayed.swap_remove(route) is some(held) {
      for envelope in take held {
        @backlog.remove(envelope)
        @post(envelope)
      }
    }
    :lose(route) => @to_lose.increment(route)
    :duplicate(route) => @to_duplicate.increment(route)
  }
}

pub fn Network.crash(edit self, node: NodeId) { @crashed.add(node) }

pub fn Network.bury(edit self, node: NodeId) { @buried.add(node) }

// The references from one node that are queued or held back, with their receivers and numbers.
pub fn Network.references_from(self, sender: NodeId) -> List<(ObjectId, NodeId, Int)> {
  var references = @queue.filter_map(envelope => reference_in(envelope, sender))
  for _, held in @delayed {
    references.append(held.filter_map(envelope => reference_in(envelope, sender)))
  }

  references
}

fn reference_in(envelope: Envelope, sender: NodeId) -> (ObjectId, NodeId, Int)? {
  :reference(object, number) = envelope.message else return none
  if envelope.from == sender { (object, envelope.to, number) } else { none }
}

// Whether such a message is queued or held back, and no crash or burial has doomed it.
pub fn Network.can_bring(
  self,
  kind: Kind,
  from: NodeId,
  to: NodeId,
  is_wanted: fn(Message) -> Bool,
) -> Bool {
  if @crashed.has(to) or @buried.has(from) { return false }
  route = Route { kind, from: from.machine(), to: to.machine() }
  @queue.any(next => next.from == from and next.to == to and is_wanted(next.message))
    or (@delayed.get(route) is some(held)
      and held.any(next => next.from == from and next.to == to and is_wanted(next.message)))
}

// Takes the next message off the queue, and says what becomes of it.
pub fn Network.next(edit self) -> (Envelope, Fate)? {
  claim (result is none) == (old @queue).is_empty()

  // An order to lose or repeat is spent on its route's next message, whatever else strikes that.
  claim if result is some((next, _)) {
    spends_one(old @to_lose, @to_lose, route_of(next))
      and spends_one(old @to_duplicate, @to_duplicate, route_of(next))
  }

  // A message gets through unless a fault was ordered for it, its receiver has crashed or its
  // sender has been buried.
  claim if result is some((next, fate)) {
    (fate is :delivered)
      == not ((old self).has_fault_on(route_of(next))
        or @crashed.has(next.to)
        or @buried.has(next.from))
  }

  envelope = try @queue.pop_front()
  route = route_of(envelope)
  if use_one(edit @to_duplicate, route) { @post(envelope) }
  is_singled_out = use_one(edit @to_lose, route)

  if @crashed.has(envelope.to) or @buried.has(envelope.from) { return (envelope, :lost) }
  if @silent.has(route.from) or @silent.has(route.to) { return (envelope, :lost) }
  if is_singled_out {
    @single_losses += 1
    return (envelope, :lost)
  }

  edit held = @delayed.get(route) else return (envelope, :delivered)
  held.push(envelope)
  @backlog.add(envelope)
  (envelope, :delayed)
}

fn route_of(envelope: Envelope) -> Route {
  Route { kind: envelope.message.kind(), from: envelope.from.machine(), to: envelope.to.machine() }
}

spec fn Network.has_fault_on(self, route: Route) -> Bool {
  @silent.has(route.from) or @silent.has(route.to) or @to_lose.has(route) or @delayed.has(route)
}

spec fn spends_one(before: Map<Route, Int>, after: Map<Route, Int>, spent: Route) -> Bool {
  every route: Route {
    (after.get(route) else 0)
      == (before.get(route) else 0) - if route == spent and before.has(route) { 1 } else { 0 }
  }
}

fn use_one(edit counts: Map<Route, Int>, route: Route) -> Bool {
  count = counts.get(route) else return false
  if count == 1 { counts.swap_remove(route) } else { counts[route] = count - 1 }
  true
}
