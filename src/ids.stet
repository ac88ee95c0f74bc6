// The names by which nodes refer to each other and to objects.

pub type NodeId = distinct Int

// An object never moves, and its owner never uses a serial number twice.
pub data ObjectId { owner: NodeId, serial: Int }

// One node's entry for an object, whether it owns the object or only has a reference to it.
pub data Place { node: NodeId, object: ObjectId }
