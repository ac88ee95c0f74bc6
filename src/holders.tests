const bo = NodeId(1)

fn registration(number: Int) -> Notice { Notice { node: bo, number, is_release: false } }
fn release(number: Int) -> Notice { Notice { node: bo, number, is_release: true } }

fn is_listed_after(notices: [Notice]) -> Bool {
  var holders = Holders.new()
  for notice in notices { _ = holders.hear(notice) }
  holders.has(bo)
}

test "a release ends its own registration" {
  expect is_listed_after([registration(1)])
  expect not is_listed_after([registration(1), release(1)])
}

test "a late release doesn't cancel a newer registration" {
  expect is_listed_after([registration(1), registration(2), release(1)])
  expect stays_listed(bo, 2, [release(1)], [release(1), registration(1)])
}

test "a late registration doesn't undo its release" {
  expect not is_listed_after([release(1), registration(1)])
  expect not is_listed_after([registration(1), release(1), registration(1)])
}

type Few = Int where 0 <= it <= 3

test "a holder is listed if it has a registration above all its releases" (
  heard: List<(Few, Few, Bool)>,
) {
  notices =
    heard.map(((node, number, is_release)) => Notice { node: NodeId(node), number, is_release })
  own = notices.filter(notice => notice.node == bo)
  expect is_listed_after(notices) == own.any(
    kept => not kept.is_release
      and own.all(other => not other.is_release or other.number < kept.number)
  )
}
