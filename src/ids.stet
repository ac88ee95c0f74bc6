// The names by which nodes refer to each other and to objects.

// What a node's name in a script stands for. It outlasts a restart, and so do its faults.
pub type Machine = distinct Int

// One life of a machine. A restart begins the next, which is a different node to all the others.
// The life is above the machine in a single number, since ids are hashed all the time.
pub type NodeId = distinct Int

const one_life = 1 << 32

pub fn NodeId.machine(self) -> Machine { Machine(Int(self) & (one_life - 1)) }

pub fn NodeId.next_life(self) -> NodeId { NodeId(Int(self) + one_life) }

// An object never moves, and its owner never uses a serial number twice.
pub data ObjectId { owner: NodeId, serial: Int }

// One node's entry for an object, whether it owns the object or only has a reference to it.
pub data Place { node: NodeId, object: ObjectId }

pub fn ObjectId.at_owner(self) -> Place { Place { node: @owner, object: self } }
