// Chooses a plan that keeps within a memory limit, and has little traffic.

import ./graphs { Graph, NodeId }
import ./limited_plans { LimitedPlan, is_unmoved, unmoved }
import ./limited_replays
import ./limits { is_enough }
import ./loading { load_early }
import ./orders { is_valid_order, order_as_added }
import ./planner { quick_plan, search_below }
import ./plans { Plan }
import ./promises {
  is_right, is_right_within, is_same_but_for_early_loads, is_same_or_moves_less, moves_no_more,
}
import ./spilling { fit, lighter }

// The plan without a limit if that fits, and otherwise the lightest of a few orders.
pub fn choose_within(
  graph: Graph,
  preferred: [NodeId],
  limit: Int,
  budget: Size,
  early_loads: Bool,
) -> LimitedPlan {
  proved require is_valid_order(graph, preferred) and is_enough(graph, limit)

  quick = quick_plan(graph, preferred)
  searched = search_below(graph, quick, budget)
  if searched.peak <= limit { return with_nothing_moved(graph, searched) }

  // A lower peak can mean more traffic, so the order that the search started from is tried too.
  candidates: List<List<NodeId>> = [preferred, order_as_added(graph), searched.order, quick.order]
  load_early_if_asked(graph, fit_lightest(graph, candidates, limit), limit, early_loads)
}

// Fits each different order, and takes the plan with the least traffic.
fn fit_lightest(graph: Graph, candidates: [List<NodeId>], limit: Int) -> LimitedPlan {
  proved require not candidates.is_empty() and is_enough(graph, limit)
  proved require every order in candidates { is_valid_order(graph, order) }
  claim is_right_within(graph, limit, result) and not result.is_optimal
  claim is_lightest(graph, candidates, limit, result)

  var best = fit(graph, candidates[0], limit)
  for at in 1..candidates.size {
    invariant is_right_within(graph, limit, best) and not best.is_optimal
    invariant is_lightest(graph, candidates[..at], limit, best)

    order = candidates[at]
    if not candidates[..at].has(order) { best = lighter(best, fit(graph, order, limit)) }
  }

  best
}

// The plan is what `fit` gives for one of the orders. None gives less traffic, and each earlier one
// gives more.
spec fn is_lightest(
  graph: Graph,
  candidates: [List<NodeId>],
  limit: Int,
  plan: LimitedPlan,
) -> Bool {
  require is_enough(graph, limit) and every order in candidates { is_valid_order(graph, order) }

  candidates.has(plan.order) and every at, order in candidates {
    fit(graph, order, limit) returns _
      and moves_no_more(plan, fit(graph, order, limit))
      and (if order == plan.order { plan == fit(graph, order, limit) })
      and (candidates[..at + 1].has(plan.order)
        or not moves_no_more(fit(graph, order, limit), plan))
  }
}

pub fn with_nothing_moved(graph: Graph, take unlimited: Plan) -> LimitedPlan {
  proved require is_right(graph, unlimited)
  claim is_right_within(graph, result.peak, result) and is_unmoved(result, old unlimited)

  spec original = unlimited
  limited = unmoved(unlimited)
  proof limited_replays.unmoved_plan_replays(graph, original, limited)
  proof limited_replays.sound_plan_does_no_harm(graph, limited)
  limited
}

pub fn load_early_if_asked(
  graph: Graph,
  take fitted: LimitedPlan,
  limit: Int,
  early_loads: Bool,
) -> LimitedPlan {
  proved require is_right_within(graph, limit, fitted) and not fitted.is_optimal
  claim is_right_within(graph, limit, result)
    and is_same_but_for_early_loads(result, old fitted, early_loads)

  if early_loads { load_early(graph, fitted, limit) } else { fitted }
}
