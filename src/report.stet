// Puts what happened into words.
import ./cluster { Cluster }
import ./messages { Envelope }
import ./names { Names }
import ./network { Fate }

// Lists what has been freed, in the order it went, and then the survivors, oldest first.
pub fn summary(cluster: Cluster, names: Names) -> Text {
  var text = "freed: {cluster.freed.size}\n"
  for object in cluster.freed { text.add("  {names.label(object)}\n") }

  survivors = names.objects.values().filter(object => cluster.is_allocated(object))
  text.add("surviving: {survivors.size}\n")
  for object in survivors { text.add("  {names.label(object)}\n") }
  text
}

pub fn traffic_line(envelope: Envelope, fate: Fate, names: Names) -> Text {
  subject = match envelope.message {
    :receipt(number) => "#{number}"
    :reference(object, number)
      | :register(object, number)
      | :registered(object, number)
      | :release(object, number)
      | :released(object, number) => "{names.object(object)} #{number}"
  }

  ending = if fate is :delivered { "" } else { " ({fate.name})" }
  "{names.node(envelope.from)} to {names.node(envelope.to)}: {envelope.message.kind().name} {subject}{ending}\n"
}
