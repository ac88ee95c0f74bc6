// The names that a script gives to nodes and objects.
import ./ids { NodeId, ObjectId }

pub type Names {
  pub readonly nodes: Map<Text, NodeId> = Map(),      // with the latest life of each
  pub readonly objects: Map<Text, ObjectId> = Map(),  // in the order they were made
  node_names: Map<NodeId, Text> = Map(),
  object_names: Map<ObjectId, Text> = Map(),
}

pub fn Names.new() -> Names { Names {} }

pub fn Names.add_node(edit self, name: Str, id: NodeId) {
  @nodes[name] = id
  @node_names[id] = name
}

pub fn Names.add_object(edit self, name: Str, id: ObjectId) {
  @objects[name] = id
  @object_names[id] = name
}

pub fn Names.node(self, id: NodeId) -> Str { @node_names[id] }

pub fn Names.object(self, id: ObjectId) -> Str { @object_names[id] }

// An object with its owner, as in x@a.
pub fn Names.label(self, id: ObjectId) -> Text { "{@object(id)}@{@node(id.owner)}" }
