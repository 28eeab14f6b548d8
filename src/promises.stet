// What a plan promises, and how two plans compare, for the claims to use. None of this is ever run.

import ./graphs { Graph, NodeId }
import ./limited_plans { LimitedPlan, LimitedStep, is_unmoved }
import ./limited_replays { loads_come_last, stays_within }
import ./memory { peak_of }
import ./optimality { no_order_below }
import ./plans { Plan }
import ./replays { loses_nothing, replays_as_reported }

// What every plan promises.
pub spec fn is_right(graph: Graph, candidate: Plan) -> Bool {
  replays_as_reported(graph, candidate)
    and loses_nothing(graph, candidate.steps)
    and if candidate.is_optimal { no_order_below(graph, candidate.peak) }
}

// The plan only departs from the order for a lower peak, so the order wins a tie.
pub spec fn keeps_order_or_beats_it(graph: Graph, candidate: Plan, order: [NodeId]) -> Bool {
  require every node in order { graph.is_node(node) }

  candidate.order == order or candidate.peak < peak_of(graph, order)
}

// What every plan with a limit promises.
pub spec fn is_right_within(graph: Graph, limit: Int, candidate: LimitedPlan) -> Bool {
  limited_replays.replays_as_reported(graph, candidate)
    and candidate.peak <= limit
    and stays_within(graph, candidate.steps, limit)
    and limited_replays.loses_nothing(graph, candidate.steps)
    and loads_come_last(candidate.steps)
    and if candidate.is_optimal { no_order_below(graph, candidate.peak) }
}

pub spec fn only_moves_if_needed(candidate: LimitedPlan, unlimited: Plan, limit: Int) -> Bool {
  if unlimited.peak <= limit { is_unmoved(candidate, unlimited) } else { not candidate.is_optimal }
}

pub spec fn moves_no_more(candidate: LimitedPlan, other: LimitedPlan) -> Bool {
  candidate.total_written + candidate.total_read <= other.total_written + other.total_read
}

// The plan is the other one, though its loads may have moved if that was asked for.
pub spec fn is_same_but_for_early_loads(
  candidate: LimitedPlan,
  other: LimitedPlan,
  early_loads: Bool,
) -> Bool {
  if early_loads { differs_only_in_loads(candidate, other) } else { candidate == other }
}

// The plan only departs from the other for less traffic, so the other wins a tie.
pub spec fn is_same_or_moves_less(
  candidate: LimitedPlan,
  other: LimitedPlan,
  early_loads: Bool,
) -> Bool {
  is_same_but_for_early_loads(candidate, other, early_loads) or not moves_no_more(other, candidate)
}

// The plans agree on all but where their loads are, and what that does to the peak.
pub spec fn differs_only_in_loads(a: LimitedPlan, b: LimitedPlan) -> Bool {
  a.order == b.order
    and without_loads(a.steps) == without_loads(b.steps)
    and a.total_written == b.total_written
    and a.total_read == b.total_read
    and a.peak_storage == b.peak_storage
    and a.is_optimal == b.is_optimal
}

pub spec fn without_loads(steps: [LimitedStep]) -> [LimitedStep] {
  opaque

  steps.filter(step => step is not :load(_))
}
