// Which requests are stuck behind a delay, either themselves or by their replies. Every round of a
// collection would make them again, and the network would have to keep each round's until the delay
// ends.
import ./ids { NodeId }
import ./messages { Envelope, Kind }

// `subject` tells apart those of one kind. All probes count as one request, and so do all rechecks,
// since a round's trace gives up before a delay can end.
data Request { kind: Kind, from: NodeId, to: NodeId, subject: Int }

pub type Backlog { stuck: Set<Request> = Set() }

pub fn Backlog.new() -> Backlog { Backlog {} }

pub fn Backlog.add(edit self, delayed: Envelope) { @stuck.extend(requests_in(delayed)) }

pub fn Backlog.remove(edit self, resumed: Envelope) {
  for request in requests_in(resumed) { @stuck.swap_remove(request) }
}

// Whether what this asks for is stuck already. A reply asks for nothing.
pub fn Backlog.is_repeat(self, envelope: Envelope) -> Bool {
  if @stuck.is_empty() { return false }  // only to save time
  requests = requests_in(envelope)
  if envelope.message is :free(_, _) { return @has_most_of(requests) }
  requests.any(request => request.from == envelope.from and @stuck.has(request))
}

// Only `free` can be partly stuck, since it makes a request for each object. It has to be sent
// whole or not at all, because the objects that it left out could still have fields for the rest.
//
// If all had to be stuck, each verdict that added one object to a large ring would be held in full.
// If one were enough, a verdict that's mostly news would be thrown away. With "most", at least half
// of each one that's sent is new, so the delay holds at most two names for each object.
fn Backlog.has_most_of(self, requests: [Request]) -> Bool {
  2 * requests.count(request => @stuck.has(request)) > requests.size
}

// The requests that a message makes or replies to.
fn requests_in(envelope: Envelope) -> List<Request> {
  Envelope { from, to, message } = envelope
  match message {
    :reference(_, subject) | :register(_, subject) | :release(_, subject) | :inquire(subject) => [
      Request { kind: message.kind(), from, to, subject },
    ]
    :probe(_, _) | :recheck(_, _) => [Request { kind: message.kind(), from, to, subject: 0 }]
    :free(_, objects) =>
      objects.map(object => Request { kind: :free, from, to, subject: object.serial })
    :receipt(number) => [answered_by(envelope, :reference, number)]
    :registered(_, number) => [answered_by(envelope, :register, number)]
    :released(_, number) => [answered_by(envelope, :release, number)]
    :cleared(count) => [answered_by(envelope, :inquire, count)]
    :answer(_, _) => [answered_by(envelope, :probe, 0)]
    :confirm(_) => [answered_by(envelope, :recheck, 0)]
    :changed(_, _) => []  // The next recheck may well be confirmed.
  }
}

fn answered_by(reply: Envelope, kind: Kind, subject: Int) -> Request {
  Request { kind, from: reply.to, to: reply.from, subject }
}
