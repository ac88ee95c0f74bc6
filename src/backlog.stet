// Which requests are stuck behind a delay, either themselves or by their replies. Every round of a
// collection would make them again, and the network would have to keep each round's until the delay
// ends.
import ./ids { NodeId }
import ./messages { Envelope, Kind }

// `subject` tells apart those of one kind. All probes count as one request, and so do all rechecks,
// since a round's trace gives up before a delay can end.
data Request { kind: Kind, from: NodeId, to: NodeId, subject: Int }

pub type Backlog { stuck: Set<Request> = Set() }

pub fn Backlog.new() -> Backlog { Backlog {} }

pub fn Backlog.add(edit self, delayed: Envelope) { @stuck.extend(requests_in(delayed)) }

pub fn Backlog.remove(edit self, resumed: Envelope) {
  for request in requests_in(resumed) { @stuck.swap_remove(request) }
}

// Whether most of what this asks for is stuck already. A reply asks for nothing.
pub fn Backlog.is_repeat(self, envelope: Envelope) -> Bool {
  if @stuck.is_empty() { return false }  // only to save time
  requests = requests_in(envelope)
  2 * requests.count(request => request.from == envelope.from and @stuck.has(request))
    > requests.size
}

// The requests that a message makes or replies to. `free` makes one for each object, but can't be
// split, since the objects that it left out could still have fields for the rest.
fn requests_in(envelope: Envelope) -> List<Request> {
  Envelope { from, to, message } = envelope
  match message {
    :reference(_, subject) | :register(_, subject) | :release(_, subject) | :inquire(subject) => [
      Request { kind: message.kind(), from, to, subject },
    ]
    :probe(_, _) | :recheck(_, _) => [Request { kind: message.kind(), from, to, subject: 0 }]
    :free(_, objects) =>
      objects.map(object => Request { kind: :free, from, to, subject: object.serial })
    :receipt(number) => [answered_by(envelope, :reference, number)]
    :registered(_, number) => [answered_by(envelope, :register, number)]
    :released(_, number) => [answered_by(envelope, :release, number)]
    :cleared(count) => [answered_by(envelope, :inquire, count)]
    :answer(_, _) => [answered_by(envelope, :probe, 0)]
    :confirm(_) => [answered_by(envelope, :recheck, 0)]
    :changed(_, _) => []  // The next recheck may well be confirmed.
  }
}

fn answered_by(reply: Envelope, kind: Kind, subject: Int) -> Request {
  Request { kind, from: reply.to, to: reply.from, subject }
}
