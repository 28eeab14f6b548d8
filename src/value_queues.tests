test "values come out by their latest rank and then by id, unless they were removed" {
  var graph = Graph.new()
  for _ in 0..4 { _ = graph.add(10) }

  var queue = ValueQueue.new(graph)
  for (value, rank) in [(0, 1), (3, 5), (2, 5), (1, 2), (0, 9)] { queue.add(value, rank) }
  queue.remove(1)
  expect queue.values.total_size == 30
  expect List.filled_by(4, _ => queue.pop()) == [2, 3, 0, none]
  expect queue.values.total_size == 0
}
