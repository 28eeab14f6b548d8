fn fork() -> Graph {
  var graph = Graph.new()
  source = graph.add(1)
  for _ in 0..2 { _ = graph.add(1, [source]) }
  graph
}

expect check_order(fork(), [0, 1, 2]) succeeds
expect check_order(fork(), [0, 2, 1]) succeeds
expect check_order(Graph.new(), []) succeeds
expect check_order(fork(), [0, 3, 1]) fails :unknown_node(3)
expect check_order(fork(), [-1]) fails :unknown_node(-1)
expect check_order(fork(), [0, 1, 2, 1]) fails :repeated(1)
expect check_order(fork(), [2, 0, 1]) fails :too_early(EarlyNode { node: 2, input: 0 })
expect check_order(fork(), [0, 2]) fails :missing(1)
expect check_order(fork(), []) fails :missing(0)
expect check_order(fork(), [0, 0, 3]) fails :repeated(0)
expect check_order(fork(), [1, 1]) fails :too_early(EarlyNode { node: 1, input: 0 })

expect "{OrderError.too_early(EarlyNode { node: 2, input: 0 })}"
  == "the order runs node 2 before its input 0"
