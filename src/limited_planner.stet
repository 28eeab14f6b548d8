// Chooses a plan that keeps within a memory limit, and has little traffic.

import ./graphs { Graph, NodeId }
import ./limited_plans { LimitedPlan, is_unmoved, unmoved }
import ./limited_replays
import ./limits { is_enough }
import ./loading { load_early }
import ./orders { is_valid_order, order_as_added }
import ./planner { quick_plan, search_below }
import ./plans { Plan }
import ./promises {
  is_right, is_right_within, is_same_but_for_early_loads, is_same_or_moves_less, moves_no_more,
}
import ./spilling { fit, lighter }

// The plan without a limit if that fits, and otherwise the lightest of a few orders.
pub fn choose_within(
  graph: Graph,
  preferred: [NodeId],
  limit: Int,
  budget: Size,
  early_loads: Bool,
) -> LimitedPlan {
  proved require is_valid_order(graph, preferred) and is_enough(graph, limit)

  quick = quick_plan(graph, preferred)
  searched = search_below(graph, quick, budget)
  if searched.peak <= limit { return with_nothing_moved(graph, searched) }

  // A lower peak can mean more traffic, so the order that the search started from is tried too.
  candidates: List<List<NodeId>> = [preferred, order_as_added(graph), searched.order, quick.order]
  load_early_if_asked(graph, fit_lightest(graph, candidates, limit), limit, early_loads)
}

// Fits each different order, and takes the plan with the least traffic.
fn fit_lightest(graph: Graph, candidates: [List<NodeId>], limit: Int) -> LimitedPlan {
  proved require not candidates.is_empty() and is_enough(graph, limit)
  proved require every order in candidates { is_valid_order(graph, order) }
  claim is_right_within(graph, limit, result) and not result.is_optimal
  claim candidates.has(result.order) and fit(graph, result.order, limit) returns _
  claim every at, order in candidates {
    if fit(graph, order, limit) returns other {
      wins_over(result, other, earlier: candidates[..at])
    }
  }

  var best = fit(graph, candidates[0], limit)
  for next in 1..candidates.size {
    invariant is_right_within(graph, limit, best) and not best.is_optimal
    invariant candidates[..next].has(best.order) and fit(graph, best.order, limit) returns _
    invariant every at, tried in candidates[..next] {
      if fit(graph, tried, limit) returns other {
        wins_over(best, other, earlier: candidates[..at])
      }
    }

    order = candidates[next]
    if not candidates[..next].has(order) { best = lighter(best, fit(graph, order, limit)) }
  }

  best
}

// The plan is the other one, or has less traffic, or ties with it in an order that came earlier.
spec fn wins_over(plan: LimitedPlan, other: LimitedPlan, earlier: [List<NodeId>]) -> Bool {
  moves_no_more(plan, other)
    and (if plan.order == other.order { plan == other })
    and (plan.order == other.order or earlier.has(plan.order) or not moves_no_more(other, plan))
}

pub fn with_nothing_moved(graph: Graph, take unlimited: Plan) -> LimitedPlan {
  proved require is_right(graph, unlimited)
  claim is_right_within(graph, result.peak, result) and is_unmoved(result, old unlimited)

  spec original = unlimited
  limited = unmoved(unlimited)
  proof limited_replays.unmoved_plan_replays(graph, original, limited)
  proof limited_replays.sound_plan_does_no_harm(graph, limited)
  limited
}

pub fn load_early_if_asked(
  graph: Graph,
  take fitted: LimitedPlan,
  limit: Int,
  early_loads: Bool,
) -> LimitedPlan {
  proved require is_right_within(graph, limit, fitted) and not fitted.is_optimal
  claim is_right_within(graph, limit, result)
    and is_same_but_for_early_loads(result, old fitted, early_loads)

  if early_loads { load_early(graph, fitted, limit) } else { fitted }
}
