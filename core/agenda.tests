// Visits these nodes of the line 0, 1, 2, 3, and returns the order in which the visits come back.
fn order_of(nodes: [Size], is_guided: Bool) -> List<Size> {
  var agenda = Agenda.new([[1], [2], [3], []], [[], [0], [1], [2]]), order = List<Size>()
  agenda.aim([9, 0, 1, 0])

  // An earlier search leaves nothing behind.
  agenda.restart(1, true)
  for visit in [98, 99] { agenda.add(0, visit) }

  agenda.restart(2, is_guided)
  for visit, node in nodes { agenda.add(node, visit) }
  while agenda.next() is some(visit) { order.push(visit) }
  order
}

test "new nodes come first, nearest to the largest supply, and then those beside an unseen one" {
  expect order_of([3, 3, 2, 1, 2, 1], is_guided: true) == [3, 2, 0, 5, 1, 4]
}

test "a search that isn't guided keeps its order" {
  expect order_of([3, 3, 2, 1, 2, 1], is_guided: false) == [0, 1, 2, 3, 4, 5]
}
