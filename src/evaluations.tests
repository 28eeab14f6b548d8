import ../tests/support/model { graph_of }
import ../tests/support/random_graphs { random_jobs, random_order }

test "undoing a run leaves the evaluation as it was" {
  for seed in 0..100 {
    jobs = random_jobs(seed, seed)
    graph = graph_of(jobs)
    var evaluation = Evaluation.new(graph)
    for node in random_order(jobs, seed) {
      before = evaluation
      evaluation.run(node)
      evaluation.undo(node)
      expect evaluation == before
      evaluation.run(node)
    }
  }
}
