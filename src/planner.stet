// Chooses an order with a low peak: first the best of the quick orders, and then a search below it.

import ./budgets { Budget }
import ./depth_first { depth_first_order, on_demand_order }
import ./graphs { Graph, NodeId }
import ./greedy { Preference, greedy_order }
import ./memory { peak_of }
import ./orders { is_valid_order, order_as_added }
import ./plans { Plan }
import ./promises { is_right, keeps_order_or_beats_it }
import ./searches { Search }

// The best of the orders that take no search. A tie goes to the one that's tried first, so the
// caller's orders come ahead of the package's own.
pub fn quick_plan(graph: Graph, preferred: [NodeId]) -> Plan {
  proved require is_valid_order(graph, preferred)
  claim is_right(graph, result) and not result.is_optimal
  claim keeps_order_or_beats_it(graph, result, preferred)
  claim result.peak <= peak_of(graph, order_as_added(graph))
  claim result.peak <= peak_of(graph, on_demand_order(graph))
  claim result.order == preferred or keeps_order_or_beats_it(graph, result, order_as_added(graph))

  as_added = order_as_added(graph)
  var best = schedule_proposal(graph, preferred)
  keep_if_better(edit best, graph, as_added)

  // People tend to write related work together, so their orders make good guides.
  try_greedy_orders(edit best, graph, guide: preferred)
  if as_added != preferred { try_greedy_orders(edit best, graph, guide: as_added) }

  depth_first = depth_first_order(graph)
  if depth_first != preferred and depth_first != as_added {
    keep_if_better(edit best, graph, depth_first)
    try_greedy_orders(edit best, graph, guide: depth_first)
  }

  // Working on demand is only a bar that every plan has to meet. So it comes last, where it can't
  // displace a plan that's as good, and no time is spent on greedy orders for it.
  keep_if_better(edit best, graph, on_demand_order(graph))
  best
}

fn try_greedy_orders(edit best: Plan, graph: Graph, guide: [NodeId]) {
  proved require is_right(graph, best) and not best.is_optimal and is_valid_order(graph, guide)
  claim is_right(graph, best) and improves_on(best, old best) and not best.is_optimal

  for preference in Preference.all {
    keep_if_better(edit best, graph, greedy_order(graph, preference, guide))
  }
}

// Keeps asking for an order that beats the best one, until there's none or the budget runs out.
pub fn search_below(graph: Graph, take best: Plan, budget: Size) -> Plan {
  proved require is_right(graph, best) and not best.is_optimal
  claim is_right(graph, result) and improves_on(result, old best)
  claim if result.is_optimal { budget > 0 and Search.find_order returned :impossible }
  claim result.is_optimal or Search.find_order returned :out_of_budget
  claim if budget == 0 { result == old best }
  claim if succeeds { searches.Fork.new.calls.size <= budget }

  var search = Search.new(graph, budget)
  loop {
    // The best peak only falls, so the search is never asked to raise its target.
    invariant search.graph == graph and best.peak - 1 <= search.target

    // Wherever the budget runs out, there's a plan to return.
    invariant is_right(graph, best) and improves_on(best, old best) and not best.is_optimal
    invariant searches.Fork.new.calls.size <= budget - search.budget.left
    decreases search.budget.left

    match search.find_order(best.peak - 1, best.order) {
      :found(order) => keep_if_better(edit best, graph, order)
      :impossible => return Plan { ..best, is_optimal: true }
      :out_of_budget => return best
    }
  }
}

// There's one search, and one budget. It starts with exactly this much, and pays for each fork out
// of that.
pub spec fn searches_once_with(budget: Int) -> Bool {
  search_below.calls.size == 1
    and (every search_below(budget: given) returned _ { given == budget })
    and searches.Fork.new.calls.size <= budget
    and Search.new.calls.size == 1
    and (every Search.new(budget: given) returned _ { given == budget })
    and Budget.new.calls.size == 1
}

spec fn improves_on(candidate: Plan, start: Plan) -> Bool {
  candidate.peak < start.peak or candidate.order == start.order
}

fn keep_if_better(edit best: Plan, graph: Graph, order: [NodeId]) {
  proved require is_right(graph, best) and is_valid_order(graph, order)
  claim best == old best
    or (best.peak < old best.peak and is_right(graph, best) and not best.is_optimal)
  claim best == old best or best.order == order
  claim best.peak <= peak_of(graph, order)

  if order == best.order { return }
  candidate = schedule_proposal(graph, order)
  if candidate.peak < best.peak { best = candidate }
}

fn schedule_proposal(graph: Graph, order: [NodeId]) -> Plan {
  proved require is_valid_order(graph, order)

  plans.schedule(graph, order) catch _ { never }
}
