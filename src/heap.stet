// One node's memory: an entry for each object that it owns, and for each remote one that it has a
// reference to. An entry goes as soon as nothing needs it, which frees everything but cycles.
import ./holders { Holders, Notice }
import ./ids { NodeId, ObjectId }

pub data Entry {
  is_held: Bool = false,             // by this node's program
  transfers: Size = 0,               // references that this node has sent, and has no receipt for
  referrers: Set<ObjectId> = Set(),  // this node's objects that have a field for this one
  fields: Set<ObjectId> = Set(),     // empty for a remote object
  holders: Holders = Holders.new(),  // empty for a remote object
  version: Int = 0,
}

// Whether the object is in use here, whatever becomes of other objects.
pub fn Entry.is_anchored(self) -> Bool { @is_held or @transfers > 0 }

fn Entry.is_needed(self) -> Bool {
  @is_anchored() or not @referrers.is_empty() or not @holders.is_empty()
}

pub type Heap {
  pub readonly entries: Map<ObjectId, Entry> = Map(),
  last_version: Int = 0,
  loosened: List<ObjectId> = [],  // entries that have lost a reference since the last sweep
}
  // No field dangles, and each can be followed backward.
  claim every from, entry in @entries {
    every to in entry.fields {
      @entries.get(to) is some(target) and target.referrers.has(from)
    }
  }

  // An entry that changes, or goes and comes back, gets a version that no entry has had before.
  claim every _, entry in @entries { entry.version <= @last_version }
  claim every method { changes_have_new_versions(old self, self) }

  claim every pub method except [begin_transfer, end_transfer] {
    every other: ObjectId { @transfer_count(other) == (old self).transfer_count(other) }
  }

  // Only the program changes what it holds, or the fields of an object that's still here.
  claim every pub method except [hold, let_go] {
    every other: ObjectId { @is_held(other) == (old self).is_held(other) }
  }

  claim every pub method except [link, unlink] { survivors_keep_fields(old self, self) }

spec fn survivors_keep_fields(before: Heap, after: Heap) -> Bool {
  every source: ObjectId, target: ObjectId {
    after.has_field(source, target)
      == (after.entries.has(source) and before.has_field(source, target))
  }
}

spec fn changes_have_new_versions(before: Heap, after: Heap) -> Bool {
  after.last_version >= before.last_version and every object, entry in after.entries {
    entry.version > before.last_version
      or (before.entries.get(object) is some(was) and identical(was, entry))
  }
}

pub fn Heap.new() -> Heap { Heap {} }

pub fn Heap.is_held(self, object: ObjectId) -> Bool {
  @entries.get(object) is some(entry) and entry.is_held
}

pub fn Heap.has_field(self, from: ObjectId, to: ObjectId) -> Bool {
  @entries.get(from) is some(entry) and entry.fields.has(to)
}

pub spec fn Heap.transfer_count(self, object: ObjectId) -> Int {
  if @entries.get(object) is some(entry) { entry.transfers } else { 0 }
}

// Gives the entry a new version, so that a trace can tell that it has changed.
fn Heap.touch(edit self, object: ObjectId) {
  @last_version += 1
  @entries[object].version = @last_version
}

pub fn Heap.hold(edit self, object: ObjectId) {
  claim every other: ObjectId {
    @is_held(other) == (other == object or (old self).is_held(other))
  }

  if not @entries.has(object) { @entries[object] = Entry { version: @last_version } }
  @touch(object)
  @entries[object].is_held = true
}

pub fn Heap.let_go(edit self, object: ObjectId) {
  claim every other: ObjectId {
    @is_held(other) == (other != object and (old self).is_held(other))
  }

  @touch(object)
  @entries[object].is_held = false
  @loosened.push(object)
}

pub fn Heap.begin_transfer(edit self, object: ObjectId) {
  @touch(object)
  @entries[object].transfers += 1
}

pub fn Heap.end_transfer(edit self, object: ObjectId) {
  claim every other: ObjectId {
    @transfer_count(other) == (old self).transfer_count(other) - if other == object { 1 } else { 0 }
  }

  @touch(object)
  @entries[object].transfers -= 1
  @loosened.push(object)
}

pub fn Heap.link(edit self, from: ObjectId, to: ObjectId) {
  claim every source: ObjectId, target: ObjectId {
    @has_field(source, target)
      == ((source == from and target == to) or (old self).has_field(source, target))
  }

  @touch(from)
  @touch(to)
  @entries[to].referrers.add(from)
  @entries[from].fields.add(to)
}

pub fn Heap.unlink(edit self, from: ObjectId, to: ObjectId) {
  claim every source: ObjectId, target: ObjectId {
    @has_field(source, target)
      == ((source != from or target != to) and (old self).has_field(source, target))
  }

  @touch(from)
  @touch(to)
  @entries[from].fields.swap_remove(to)
  @entries[to].referrers.swap_remove(from)
  @loosened.push(to)
}

// A notice that's late or repeated leaves the version alone, so it doesn't spoil a trace.
pub fn Heap.hear(edit self, object: ObjectId, notice: Notice) {
  if not @entries[object].holders.hear(notice) { return }
  @touch(object)
  @loosened.push(object)
}

fn Heap.clear_fields(edit self, object: ObjectId) {
  claim only_loses_fields(old self, self)
  claim every source: ObjectId, target: ObjectId {
    source == object or @has_field(source, target) == (old self).has_field(source, target)
  }

  for target in @entries[object].fields.keys() {
    invariant only_loses_fields(old self, self)

    @unlink(object, target)
  }
}

spec fn only_loses_fields(before: Heap, after: Heap) -> Bool {
  every object: ObjectId {
    if before.entries.get(object) is some(was) {
      after.entries.get(object) is some(entry)
        and entry.is_held == was.is_held
        and entry.transfers == was.transfers
        and identical(entry.holders, was.holders)
        and every from in entry.referrers { was.referrers.has(from) }
    } else {
      not after.entries.has(object)
    }
  }
}

// Removes objects that a trace has found dead, and returns those that hadn't gone already.
pub fn Heap.free_dead(edit self, objects: [ObjectId]) -> List<ObjectId> {
  claim every object, _ in old @entries { @entries.has(object) or objects.has(object) }
  claim leaves_the_rest_alone(old self, self)

  var removed = List<ObjectId>()
  for object in objects {
    if @entries.has(object) { @clear_fields(object) }
  }

  for object in objects {
    invariant every other: ObjectId { @is_held(other) == (old self).is_held(other) }
    invariant every source: ObjectId, target: ObjectId {
      objects.has(source) or @has_field(source, target) == (old self).has_field(source, target)
    }

    entry = @entries.get(object) else continue
    if entry.is_anchored() or not entry.referrers.is_empty() { panic("a dead object is in use") }
    prove every from: ObjectId { not @entries[object].referrers.has(from) }
    prove every _, other in @entries { not other.fields.has(object) }
    @entries.swap_remove(object)
    removed.push(object)
  }

  prove every source, _ in @entries { not objects.has(source) }

  removed
}

spec fn leaves_the_rest_alone(before: Heap, after: Heap) -> Bool {
  every object, entry in after.entries {
    before.entries.get(object) is some(was)
      and entry.is_held == was.is_held
      and entry.transfers == was.transfers
      and identical(entry.holders, was.holders)
  }
}

// Removes the entries that nothing needs any more, and returns their objects.
pub fn Heap.sweep(edit self) -> List<ObjectId> {
  // What the program holds, has in transit or has a holder for stays, and stays that way.
  claim keeps_outside_references(old self, self)
  claim every object in result { not @entries.has(object) }
  claim every object, _ in @entries { (old @entries).has(object) }

  var removed = List<ObjectId>()
  while @loosened.pop() is some(object) {
    invariant keeps_outside_references(old self, self)
    invariant changes_have_new_versions(old self, self)
    invariant survivors_keep_fields(old self, self)
    invariant every gone in removed { not @entries.has(gone) }

    if @entries.get(object) is some(entry) and not entry.is_needed() {
      @clear_fields(object)
      prove every from: ObjectId { not @entries[object].referrers.has(from) }
      prove every _, other in @entries { not other.fields.has(object) }
      @entries.swap_remove(object)
      removed.push(object)
    }
  }

  removed
}

spec fn keeps_outside_references(before: Heap, after: Heap) -> Bool {
  every object, was in before.entries {
    if after.entries.get(object) is some(entry) {
      entry.is_held == was.is_held
        and entry.transfers == was.transfers
        and identical(entry.holders, was.holders)
    } else {
      not was.is_held and was.transfers == 0 and every node: NodeId { not was.holders.has(node) }
    }
  }
}
