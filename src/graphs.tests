test "nodes are numbered as they're added, and know their consumers" {
  var graph = Graph.new()
  expect graph.add(8) == 0
  expect graph.add(4, [0], scratch_size: 2) == 1
  expect graph.add(1, [1, 0]) == 2
  expect graph.nodes[0].consumers == [1, 2] and graph.nodes[2].inputs == [0, 1]
  expect graph.total_size == 15
}

test "an input that's listed twice counts once" {
  var graph = Graph.new()
  x = graph.add(8)
  square = graph.add(8, [x, x])
  expect graph.nodes[square].inputs == [x] and graph.nodes[x].consumers == [square]
}

test "a node can't read itself, a later node or one that doesn't exist" {
  var graph = Graph.new()
  first = graph.add(8)
  before = graph
  unknown = each(-1, 1, 2, Int.max_value())
  expect graph.add(1, [first, unknown]) fails :unknown_node(unknown)
  expect graph.add(1, [unknown, first]) fails :unknown_node(unknown)
  expect graph.request(unknown) fails :unknown_node(unknown)
  expect graph == before
}

test "sizes can add up to the largest Int, and no further" {
  var graph = Graph.new()
  for _ in 0..127 { _ = graph.add(1 << 56) }
  _ = graph.add(0, scratch_size: (1 << 56) - 1)
  expect graph.total_size == Int.max_value()

  before = graph
  expect graph.add(1, [0]) fails :too_large
  expect graph.add(0, [0], scratch_size: 1) fails :too_large
  expect graph == before
}
