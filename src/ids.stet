// The names by which nodes refer to each other and to objects.

// What a node's name in a script stands for. It outlasts a restart, and so do its faults.
pub type Machine = distinct u32

// One life of a machine. A restart begins the next, which is a different node to all the others.
pub data NodeId { machine: Machine, life: u32 }

pub fn NodeId.new(index: Int) -> NodeId { NodeId { machine: Machine(u32(index)), life: 0 } }

pub fn NodeId.next_life(self) -> NodeId { NodeId { machine: @machine, life: @life + 1 } }

// An object never moves, and its owner never uses a serial number twice.
pub data ObjectId { owner: NodeId, serial: Int }

// One node's entry for an object, whether it owns the object or only has a reference to it.
pub data Place { node: NodeId, object: ObjectId }
