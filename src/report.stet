// Puts what happened into words.
import ./cluster { Cluster, News }
import ./ids { ObjectId }
import ./messages { Envelope, Message }
import ./names { Names }
import ./node { Cause, Verdict }
import ./survivors { Anchor, Survivors }
import ./trace { Obstacle }

// A summary shows only the end of a longer chain, or its size would be the square of the chain's.
// The rest is on the line of the first object that's shown.
const links_in_summary = 8

// Lists what has been freed, in the order it went, and then the lost objects and the survivors,
// oldest first.
pub fn summary(cluster: Cluster, survivors: Survivors, names: Names) -> Text {
  var text = "freed: {cluster.freed.size}\n"
  for object, cause in cluster.freed {
    text.add("  {names.label(object)}: {cause_text(cause, names)}\n")
  }

  if not cluster.lost.is_empty() {
    text.add("lost: {cluster.lost.size}\n")
    for _, object in names.objects {
      if not cluster.lost.has(object) { continue }
      text.add(
        "  {names.label(object)}: {chain_text(cluster, survivors, object, links_in_summary, names)}\n"
      )
    }
  }

  text.add("surviving: {survivors.chains.size}\n")
  for _, object in names.objects {
    if not cluster.is_allocated(object) { continue }
    text.add(
      "  {names.label(object)}: {chain_text(cluster, survivors, object, links_in_summary, names)}\n"
    )
  }

  text
}

// The answer to `why` for an object that has been freed.
pub fn freed_line(object: ObjectId, cause: Cause, names: Names) -> Text {
  "{names.label(object)} was freed: {cause_text(cause, names)}\n"
}

// The answer to `why` for any other object, with its whole chain.
pub fn chain_line(cluster: Cluster, survivors: Survivors, object: ObjectId, names: Names) -> Text {
  fate = if cluster.lost.has(object) { "was lost" } else { "survives" }
  chain = chain_text(cluster, survivors, object, Int.max_value(), names)
  "{names.label(object)} {fate}: {chain}\n"
}

fn chain_text(
  cluster: Cluster,
  survivors: Survivors,
  object: ObjectId,
  max_links: Int,
  names: Names,
) -> Text {
  if cluster.lost.has(object) and not survivors.broken_chains.has(object) { return "out of reach" }
  chain = survivors.chain(object)
  var text = anchor_text(chain.anchor, names)
  if chain.length > max_links { text.add(" -> ({chain.length - max_links} more)") }
  for link in survivors.last_links(object, max_links) { text.add(" -> {names.label(link)}") }
  if chain.anchor is :dead_cycle and cluster.last_verdicts.get(object) is some(verdict) {
    text.add(" (last trace: {verdict_text(verdict, names)})")
  }

  text
}

fn anchor_text(anchor: Anchor, names: Names) -> Text {
  match anchor {
    :program(node) => "program at {names.node(node)}"
    :in_transit(from, to) => "message from {names.node(from)} to {names.node(to)}"
    :kept_for_crashed(node) => "kept for crashed {names.node(node)}"
    :awaited_receipt(by, from) => "{names.node(by)} awaits a receipt from {names.node(from)}"
    :awaited_release(by, from) => "{names.node(by)} awaits a release from {names.node(from)}"
    :dead_cycle => "dead cycle"
  }
}

fn cause_text(cause: Cause, names: Names) -> Text {
  match cause {
    :unreferenced => "no references left"
    :traced(suspect) => "found dead by the trace of {names.object(suspect)}"
  }
}

pub fn news_line(news: News, names: Names) -> Text {
  match news {
    :verdict(suspect, verdict) =>
      "trace of {names.object(suspect)}: {verdict_text(verdict, names)}\n"
    :message(Envelope { from, to, message }, fate) => {
      ending = if fate is :delivered { "" } else { " ({fate.name})" }
      "{names.node(from)} to {names.node(to)}: {message.kind().name} {subject(message, names)}{ending}\n"
    }
  }
}

fn verdict_text(verdict: Verdict, names: Names) -> Text {
  match verdict {
    :dead(count) => "found {count.with_noun("dead object", "dead objects")}"
    :spared(Obstacle { reason, place }) => match reason {
      :anchored => "{names.object(place.object)} is in use at {names.node(place.node)}"
      :changed => "{names.object(place.object)} changed at {names.node(place.node)}"
      :silent => "no answer from {names.node(place.node)}"
    }
  }
}

fn subject(message: Message, names: Names) -> Text {
  match message {
    :receipt(number) | :confirm(number) | :inquire(number) | :cleared(number) => "#{number}"
    :reference(object, number)
      | :register(object, number)
      | :registered(object, number)
      | :release(object, number)
      | :released(object, number)
      | :changed(number, object) => "{names.object(object)} #{number}"
    :probe(number, objects) => "{listed(objects, names)} #{number}"
    :answer(number, findings) => "{listed(findings.map(finding => finding.0), names)} #{number}"
    :recheck(number, versions) => "{listed(versions.map(version => version.0), names)} #{number}"
    :free(_, objects) => listed(objects, names)
  }
}

fn listed(objects: [ObjectId], names: Names) -> Text {
  objects.map(object => names.object(object)).join(" ")
}
