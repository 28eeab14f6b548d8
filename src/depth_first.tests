test "a branch is finished before the next one starts" {
  var graph = Graph.new()
  (left, right) = (graph.add(9), graph.add(9))
  (small_left, small_right) = (graph.add(1, [left]), graph.add(1, [right]))
  both = graph.add(1, [small_left, small_right])
  expect depth_first_order(graph) == [left, small_left, right, small_right, both]
}

test "the input that needs the most room goes first, while nothing else is held" {
  var graph = Graph.new()
  light = graph.add(5)
  heavy = graph.add(2, scratch_size: 20)
  both = graph.add(1, [light, heavy])
  expect depth_first_order(graph) == [heavy, light, both]
}

test "a requested output is made after work that leaves nothing behind" {
  var graph = Graph.new()
  kept = graph.add(5, scratch_size: 1)
  dropped = graph.add(5)
  graph.request(kept)
  expect depth_first_order(graph) == [dropped, kept]
}
