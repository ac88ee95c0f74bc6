// An owner's list of the other nodes that hold a reference to one of its objects.
//
// A holder gives each of its registrations a higher number than the last, and a release names the
// registration that it ends. That lets the owner take them in any order, and any number of times.
import ./ids { NodeId }

// The newest registration that the owner has heard of. It's kept after its release, so that a late
// copy of it can't list the holder again.
pub data Listing { number: Int, is_released: Bool }

pub type Holders {
  pub readonly listings: Map<NodeId, Listing> = Map(),
  listed: Set<NodeId> = Set(),
}
  claim every node: NodeId {
    @listed.has(node) == (@listings.get(node) is some(listing) and not listing.is_released)
  }

pub fn Holders.new() -> Holders { Holders {} }

pub fn Holders.has(self, node: NodeId) -> Bool { @listed.has(node) }

pub fn Holders.is_empty(self) -> Bool {
  claim result == every node: NodeId { not @has(node) }

  @listed.is_empty()
}

pub fn Holders.nodes(self) -> List<NodeId> {
  claim every node: NodeId { result.has(node) == @has(node) }

  @listed.keys()
}

// Whether the owner has heard of this registration or a later one, or of the release of either.
pub fn Holders.has_heard_of(self, node: NodeId, number: Int) -> Bool {
  @listings.get(node) is some(listing) and listing.number >= number
}

// Returns whether this was news.
fn Holders.register(edit self, node: NodeId, number: Int) -> Bool {
  claim result == not (old self).has_heard_of(node, number)
  claim if result {
    @has(node) and @listings[node].number == number
  } else {
    identical(self, old self)
  }

  claim every other: NodeId {
    other == node or @listings.get(other) == (old @listings).get(other)
  }

  if @has_heard_of(node, number) { return false }
  @listings[node] = Listing { number, is_released: false }
  @listed.add(node)
  true
}

// Returns whether this was news.
fn Holders.release(edit self, node: NodeId, number: Int) -> Bool {
  // A late release changes nothing, and any other takes the holder off the list.
  claim if (old @listings).get(node) is some(listing) and listing.number > number {
    not result
  } else {
    not @has(node) and @listings[node].number == number
  }

  claim result or identical(self, old self)
  claim every other: NodeId {
    other == node or @listings.get(other) == (old @listings).get(other)
  }

  if @listings.get(node) is some(listing) {
    if listing.number > number or (listing.number == number and listing.is_released) {
      return false
    }
  }

  @listings[node] = Listing { number, is_released: true }
  @listed.swap_remove(node)
  true
}

// What a holder may tell an owner.
pub data Notice { node: NodeId, number: Int, is_release: Bool }

// Returns whether this was news.
pub fn Holders.hear(edit self, notice: Notice) -> Bool {
  if notice.is_release {
    @release(notice.node, notice.number)
  } else {
    @register(notice.node, notice.number)
  }
}

// This is here to be proved, and the program doesn't call it. Once a registration has arrived, its
// holder is listed, however many older releases arrive before or after it.
pub fn stays_listed(node: NodeId, number: Int, before: [Notice], after: [Notice]) -> Bool {
  require before.all(notice => not notice.ends(node, number))
  require after.all(notice => not notice.ends(node, number))
  claim result

  var holders = Holders.new()
  for notice in before {
    invariant if holders.has_heard_of(node, number) { holders.has(node) }

    _ = holders.hear(notice)
  }

  _ = holders.hear(Notice { node, number, is_release: false })
  for notice in after {
    invariant holders.has_heard_of(node, number) and holders.has(node)

    _ = holders.hear(notice)
  }

  holders.has(node)
}

fn Notice.ends(self, node: NodeId, number: Int) -> Bool {
  @is_release and @node == node and @number >= number
}
