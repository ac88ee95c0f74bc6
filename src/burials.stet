// The news of crashed nodes, which every running node gets at once, and a new one as it starts.
import ./ids { NodeId }

pub type Burials {
  pub readonly numbers: Map<NodeId, Int> = Map(),  // from 1, in the order they were buried
  // The other nodes as of the latest burial, some of which may be down.
  pub readonly unburied: List<NodeId> = [],
  // What `unburied` was after each burial.
  rosters: ProofOnly<SpecMap<Int, List<NodeId>>> = proof_only(SpecMap<Int, List<NodeId>>()),
}
  claim every _, number in @numbers { 1 <= number <= @count() }
  claim every number: Int {
    if @rosters.has(number) { 1 <= number <= @count() }
  }

  claim if @rosters.get(@count()) is some(roster) { roster == @unburied }

pub fn Burials.new() -> Burials { Burials {} }

pub fn Burials.count(self) -> Int { @numbers.size }

pub fn Burials.has(self, node: NodeId) -> Bool { @numbers.has(node) }

pub fn Burials.has_among_first(self, count: Int, node: NodeId) -> Bool {
  @numbers.get(node) is some(number) and number <= count
}

// Whether the burial with this number listed the node as unburied.
pub spec fn Burials.listed(self, number: Int, node: NodeId) -> Bool {
  @rosters.get(number) is some(roster) and roster.has(node)
}

pub spec fn Burials.adds_just(self, dead: NodeId, before: Burials) -> Bool {
  @has(dead) and every node: NodeId { node == dead or @has(node) == before.has(node) }
}

pub fn Burials.add(edit self, node: NodeId, unburied: [NodeId]) {
  require not @has(node)

  @numbers[node] = @count() + 1
  @unburied = unburied
  @rosters = proof_only(@rosters.with_entry(@count(), @unburied))
}
