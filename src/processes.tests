import ./scene { exits, id, moves, starts }

// Returns the numbers in the lineage of process 3, which starts as the grandchild of process 1.
fn lineage_after(events: List<Event>) -> List<Int> {
  var state = State {}
  for event in [starts(id(1)), starts(id(2), id(1)), starts(id(3), id(2))] {
    apply(edit state, event)
  }

  for event in events { apply(edit state, event) }
  lineage(state, link_to(state, id(3)) else return []).map(link => Int(link.pid))
}

expect lineage_after([]) == [3, 2, 1]
expect lineage_after([moves(id(2), "/tmp")]) == [3, 2, 1]

test "an exit cuts a process off from the ancestors beyond it" {
  expect lineage_after([exits(id(2))]) == [3]
  expect lineage_after([exits(id(3))]) == []
}

test "an exit of another process with the same number changes nothing" {
  expect lineage_after([exits(id(2, started: 0))]) == [3, 2, 1]
}

test "a process doesn't take over the children of the last one with its number" {
  expect lineage_after([starts(id(1, started: each(0, 1, 2)))]) == [3, 2]
}

test "a parent is known by its start time too" {
  expect lineage_after([starts(id(3), id(2, started: 0))]) == [3]
}

test "no report makes a process its own ancestor" {
  expect lineage_after([starts(id(3), id(3))]) == [3]
  expect lineage_after([starts(id(1), id(3))]) == [3, 2]
}
