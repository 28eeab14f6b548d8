test "values come out by their latest rank and then by id, unless they were removed" {
  var graph = Graph.new()
  for _ in 0..4 { _ = graph.add(10) }

  var queue = ValueQueue.new(graph)
  for (value, rank) in [(0, 1), (3, 5), (2, 5), (1, 2), (0, 9)] {
    queue.add(value, Rank { numerator: rank })
  }

  queue.remove(1)
  expect queue.values.total_size == 30
  expect List.filled_by(4, _ => queue.pop()) == [2, 3, 0, none]
  expect queue.values.total_size == 0
}

test "fractions are compared exactly, and equal ones tie" {
  var graph = Graph.new()
  for _ in 0..4 { _ = graph.add(10) }

  huge = 1 << 56
  var queue = ValueQueue.new(graph)
  for value, (numerator, denominator) in [(huge, 999), (huge - 1, 999), (2, 6), (1, 3)] {
    queue.add(value, Rank { numerator, denominator })
  }

  expect List.filled_by(4, _ => queue.pop()) == [2, 3, 1, 0]
}
