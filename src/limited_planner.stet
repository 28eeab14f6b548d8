// Chooses a plan that keeps within a memory limit, and has little traffic.

import ./graphs { Graph, NodeId }
import ./limited_plans { LimitedPlan, is_unmoved, unmoved }
import ./limited_replays
import ./limits { is_enough }
import ./loading { load_early }
import ./orders { is_valid_order, order_as_added }
import ./plans { Plan }
import ./promises {
  is_right, is_right_within, is_same_but_for_early_loads, is_same_or_moves_less, moves_no_more,
}
import ./spilling { fit, lighter }

pub fn with_nothing_moved(graph: Graph, take unlimited: Plan) -> LimitedPlan {
  proved require is_right(graph, unlimited)
  claim is_right_within(graph, result.peak, result) and is_unmoved(result, old unlimited)

  spec original = unlimited
  limited = unmoved(unlimited)
  proof limited_replays.unmoved_plan_replays(graph, original, limited)
  proof limited_replays.sound_plan_does_no_harm(graph, limited)
  limited
}

// Tries the preferred order, the order as added, the one with the lowest peak, and the one that the
// search started from, since a lower peak can mean more traffic. A tie goes to the earlier of
// those.
pub fn fit_lightest(
  graph: Graph,
  preferred: [NodeId],
  lowest: [NodeId],
  quick: [NodeId],
  limit: Int,
) -> LimitedPlan {
  proved require is_valid_order(graph, preferred) and is_valid_order(graph, lowest)
  proved require is_valid_order(graph, quick) and is_enough(graph, limit)
  claim is_right_within(graph, limit, result) and not result.is_optimal
  claim is_same_or_moves_less(result, fit(graph, preferred, limit), early_loads: false)
  claim moves_no_more(result, fit(graph, order_as_added(graph), limit))
  claim result.order == preferred
    or is_same_or_moves_less(result, fit(graph, order_as_added(graph), limit), early_loads: false)
  claim moves_no_more(result, fit(graph, lowest, limit))
  claim moves_no_more(result, fit(graph, quick, limit))

  as_added = order_as_added(graph)
  var best = fit(graph, preferred, limit)
  if as_added != preferred { best = lighter(best, fit(graph, as_added, limit)) }
  if lowest != preferred and lowest != as_added { best = lighter(best, fit(graph, lowest, limit)) }
  if quick != preferred and quick != as_added and quick != lowest {
    best = lighter(best, fit(graph, quick, limit))
  }

  best
}

pub fn load_early_if_asked(
  graph: Graph,
  take fitted: LimitedPlan,
  limit: Int,
  early_loads: Bool,
) -> LimitedPlan {
  proved require is_right_within(graph, limit, fitted) and not fitted.is_optimal
  claim is_right_within(graph, limit, result)
    and is_same_but_for_early_loads(result, old fitted, early_loads)

  if early_loads { load_early(graph, fitted, limit) } else { fitted }
}
