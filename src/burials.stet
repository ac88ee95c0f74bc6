// The news of crashed nodes, which every running node gets at once, and a new one as it starts.
import ./ids { NodeId }

pub type Burials {
  numbers: Map<NodeId, Int> = Map(),  // from 1, in the order they were buried
  // The other nodes as of the latest burial, some of which may be down.
  pub readonly unburied: List<NodeId> = [],
}

pub fn Burials.new() -> Burials { Burials {} }

pub fn Burials.count(self) -> Int { @numbers.size }

pub fn Burials.has(self, node: NodeId) -> Bool { @numbers.has(node) }

pub fn Burials.has_among_first(self, count: Int, node: NodeId) -> Bool {
  @numbers.get(node) is some(number) and number <= count
}

pub fn Burials.add(edit self, node: NodeId, unburied: [NodeId]) {
  require not @has(node)

  @numbers[node] = @count() + 1
  @unburied = unburied
}
