import ../tests/support/limit_model { refusal, traffic_by_hand }
import ../tests/support/model { graph_of }
import ../tests/support/random_graphs { random_loop, random_order }

test "before needless trips are dropped, each rule moves just what it would by hand" {
  for seed in 0..500 {
    jobs = random_loop(seed)
    (graph, order, limit) = (graph_of(jobs), random_order(jobs, seed), refusal(jobs).least_limit)
    uses = Uses.new(graph, order)
    expect HandRule.all.map(rule => follow(graph, order, limit, uses, :by_hand(rule)).traffic())
      == limit_model.HandRule.all.map(rule => i128(traffic_by_hand(jobs, order, limit, rule)))
  }
}

test "a later rule's plan is only taken if it has less traffic" {
  for seed in 0..500 {
    jobs = random_loop(seed)
    (graph, order, limit) = (graph_of(jobs), random_order(jobs, seed), refusal(jobs).least_limit)
    uses = Uses.new(graph, order)
    candidates = HandRule.all.map(rule => follow_without_waste(graph, order, limit, uses, rule))
    expect fit(graph, order, limit) == candidates.min_by(plan => plan.traffic())
  }
}
