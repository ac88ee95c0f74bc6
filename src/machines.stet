// The simulation's nodes. Each machine has just its latest life, which may have crashed.
import ./burials { Burials }
import ./ids { NodeId }
import ./node { Node }

pub type Machines { pub readonly nodes: List<Node> = [] }

pub fn Machines.new() -> Machines { Machines {} }

// Returns the new machine's first life.
pub fn Machines.add(edit self, burials: Burials) -> NodeId {
  id = NodeId(@nodes.size)
  @nodes.push(Node.new(id, burials))
  id
}

pub fn Machines.ids(self) -> List<NodeId> { @nodes.map(node => node.id) }

// The node with this id, or else the one that has taken its place after a restart.
pub fn Machines.latest(self, id: NodeId) -> edit Node { @nodes[Int(id.machine())] }
