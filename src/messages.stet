// What nodes say to each other. The network may lose, repeat, delay or reorder any of it.
import ./ids { NodeId, ObjectId }
import ./probes { Finding }

pub type Message =
  | reference(object: ObjectId, number: Int)  // from one program to another
  | receipt(number: Int)                      // the sender of that reference may stop protecting it
  | register(object: ObjectId, number: Int)   // asks the owner to list a new holder
  | registered(object: ObjectId, number: Int)
  | release(object: ObjectId, number: Int)  // ends the registration with that number
  | released(object: ObjectId, number: Int)
  | inquire(burial_count: Int)  // asks for `cleared`, before dropping what was kept for the buried
  | cleared(burial_count: Int)  // no reference that came from one of them awaits its registration
  // The rest belong to a trace, which has a number from the node that began it.
  | probe(number: Int, objects: List<ObjectId>)
  | answer(number: Int, findings: List<(ObjectId, Finding)>)
  | recheck(number: Int, versions: List<(ObjectId, Int)>)
  | confirm(number: Int)
  | changed(number: Int, object: ObjectId)
  | free(suspect: ObjectId, objects: List<ObjectId>)

pub data Envelope { from: NodeId, to: NodeId, message: Message }

pub type Kind =
  | reference
  | receipt
  | register
  | registered
  | release
  | released
  | probe
  | answer
  | recheck
  | confirm
  | changed
  | free
  | inquire
  | cleared

pub fn Message.kind(self) -> Kind {
  match self {
    :reference(_, _) => :reference
    :receipt(_) => :receipt
    :register(_, _) => :register
    :registered(_, _) => :registered
    :release(_, _) => :release
    :released(_, _) => :released
    :inquire(_) => :inquire
    :cleared(_) => :cleared
    :probe(_, _) => :probe
    :answer(_, _) => :answer
    :recheck(_, _) => :recheck
    :confirm(_) => :confirm
    :changed(_, _) => :changed
    :free(_, _) => :free
  }
}
