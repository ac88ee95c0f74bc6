// Puts what happened into words.
import ./cluster { Cluster, News }
import ./ids { ObjectId }
import ./messages { Envelope, Message }
import ./names { Names }
import ./node { Cause, Verdict }
import ./trace { Obstacle }

// Lists what has been freed, in the order it went, and then the survivors, oldest first.
pub fn summary(cluster: Cluster, names: Names) -> Text {
  var text = "freed: {cluster.freed.size}\n"
  for object, cause in cluster.freed {
    text.add("  {names.label(object)}: {cause_text(cause, names)}\n")
  }

  survivors = names.objects.values().filter(object => cluster.is_allocated(object))
  text.add("surviving: {survivors.size}\n")
  for object in survivors { text.add("  {names.label(object)}\n") }
  text
}

fn cause_text(cause: Cause, names: Names) -> Text {
  match cause {
    :unreferenced => "no references left"
    :traced(suspect) => "found dead by the trace of {names.object(suspect)}"
  }
}

pub fn news_line(news: News, names: Names) -> Text {
  match news {
    :verdict(suspect, verdict) =>
      "trace of {names.object(suspect)}: {verdict_text(verdict, names)}\n"
    :message(Envelope { from, to, message }, fate) => {
      ending = if fate is :delivered { "" } else { " ({fate.name})" }
      "{names.node(from)} to {names.node(to)}: {message.kind().name} {subject(message, names)}{ending}\n"
    }
  }
}

fn verdict_text(verdict: Verdict, names: Names) -> Text {
  match verdict {
    :dead(count) => "found {count.with_noun("dead object", "dead objects")}"
    :spared(Obstacle { reason, place }) => match reason {
      :anchored => "{names.object(place.object)} is in use at {names.node(place.node)}"
      :changed => "{names.object(place.object)} changed at {names.node(place.node)}"
      :silent => "no answer from {names.node(place.node)}"
    }
  }
}

fn subject(message: Message, names: Names) -> Text {
  match message {
    :receipt(number) | :confirm(number) => "#{number}"
    :reference(object, number)
      | :register(object, number)
      | :registered(object, number)
      | :release(object, number)
      | :released(object, number)
      | :changed(number, object) => "{names.object(object)} #{number}"
    :probe(number, objects) => "{listed(objects, names)} #{number}"
    :answer(number, findings) => "{listed(findings.map(finding => finding.0), names)} #{number}"
    :recheck(number, versions) => "{listed(versions.map(version => version.0), names)} #{number}"
    :free(_, objects) => listed(objects, names)
  }
}

fn listed(objects: [ObjectId], names: Names) -> Text {
  objects.map(object => names.object(object)).join(" ")
}
