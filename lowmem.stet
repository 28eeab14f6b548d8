// Orders the nodes of a computation graph so that few intermediate results are alive at once, and
// says exactly when each can be released.

pub module

must not panic

import ./src/budgets { Budget }
import ./src/depth_first { on_demand_order }
import ./src/graphs
import ./src/limited_planner { choose_within, load_early_if_asked, with_nothing_moved }
import ./src/limited_plans
import ./src/limited_replays { cannot_be_met }
import ./src/limits { check_limit, is_enough, names_least_limit }
import ./src/memory { peak_of }
import ./src/orders { check_order, is_first_mistake, is_valid_order, order_as_added }
import ./src/planner { quick_plan, search_below, searches_once_with }
import ./src/plans
import ./src/promises {
  is_right, is_right_within, is_same_but_for_early_loads, keeps_order_or_beats_it,
  is_same_or_moves_less, moves_no_more, only_moves_if_needed,
}
import ./src/searches { Search }
import ./src/spilling { fit }

pub type Graph = graphs.Graph
pub type GraphError = graphs.GraphError
pub type Node = graphs.Node
pub type NodeId = graphs.NodeId
pub type EarlyNode = orders.EarlyNode
pub type OrderError = orders.OrderError
pub type Plan = plans.Plan
pub type Step = plans.Step
pub type LimitedPlan = limited_plans.LimitedPlan
pub type LimitedStep = limited_plans.LimitedStep
pub type LimitError = limits.LimitError
pub type Need = limits.Need
pub type Total = limited_plans.Total

claim never uses Search.find_order except [search_below]

// About a tenth of a second of searching.
pub const default_budget = 10_000_000

// Finds an order with a low peak. The budget limits the exact search's time and memory, in units of
// about one node or edge that it looks at. A budget of 0 turns the search off. A plan that isn't
// called optimal can be far above the lowest peak, even on a small graph. To guard against that,
// give `improve` an order of your own.
pub fn plan(graph: Graph, budget: Size = default_budget) -> Plan uses nothing {
  claim is_right(graph, result)
  claim keeps_order_or_beats_it(graph, result, order_as_added(graph))
  claim result.peak <= peak_of(graph, on_demand_order(graph))
  claim if result.is_optimal { budget > 0 and Search.find_order returned :impossible }
  claim result.is_optimal or Search.find_order returned :out_of_budget
  claim if succeeds { searches_once_with(budget) }
  claim terminates

  search_below(graph, quick_plan(graph, order_as_added(graph)), budget)
}

// Like `plan`, but keeps your order unless it finds one with a lower peak.
pub fn improve(graph: Graph, order: [NodeId], budget: Size = default_budget) -> Plan
    fails OrderError uses nothing {
  claim succeeds == is_valid_order(graph, order)
  claim if fails error { is_first_mistake(graph, order, error) }
  claim if succeeds { is_right(graph, result) }
  claim if succeeds { keeps_order_or_beats_it(graph, result, order) }
  claim if succeeds { result.peak <= peak_of(graph, order_as_added(graph)) }
  claim if succeeds { result.peak <= peak_of(graph, on_demand_order(graph)) }
  claim if succeeds and result.order != order {
    keeps_order_or_beats_it(graph, result, order_as_added(graph))
  }

  claim if succeeds and result.is_optimal { budget > 0 and Search.find_order returned :impossible }
  claim if succeeds {
    result.is_optimal or Search.find_order returned :out_of_budget
  }

  claim if succeeds { searches_once_with(budget) }
  claim terminates

  check_order(graph, order)
  search_below(graph, quick_plan(graph, order), budget)
}

// Plans the releases for an order of your own, and leaves the order as it is.
pub fn plan_in_order(graph: Graph, order: [NodeId]) -> Plan fails OrderError uses nothing {
  claim succeeds == is_valid_order(graph, order)
  claim if fails error { is_first_mistake(graph, order, error) }
  claim if succeeds {
    is_right(graph, result) and result.order == order and not result.is_optimal
  }

  claim terminates

  plans.schedule(graph, order)
}

// Like `plan`, but moves values to storage and back if that's what it takes to keep memory within
// the limit. With `early_loads`, each load comes one run sooner if that run has room for it, so you
// can read the value in the background. Wait for it before a run that reads it, and at the end.
// A higher limit can give more traffic. So can a larger budget, but never more than a budget of 0.
pub fn plan_within(
  graph: Graph,
  limit: Int,
  budget: Size = default_budget,
  early_loads: Bool = false,
) -> LimitedPlan fails LimitError uses nothing {
  claim succeeds == is_enough(graph, limit)
  claim if fails error {
    names_least_limit(graph, error) and cannot_be_met(graph, limit)
  }

  claim if succeeds { is_right_within(graph, limit, result) }
  claim if succeeds { result.peak <= peak_of(graph, on_demand_order(graph)) }
  claim if succeeds { only_moves_if_needed(result, plan(graph, budget), limit) }

  // None of these orders fits as it is, so `fit` gives the plan that keeping it would.
  claim if succeeds and plan(graph, budget).peak > limit {
    is_same_or_moves_less(result, fit(graph, order_as_added(graph), limit), early_loads)
      and moves_no_more(result, fit(graph, plan(graph, budget).order, limit))
  }

  claim before search_below(budget: given) { given == budget and search_below never called }
  claim before Budget.new(given) { given == budget and Budget.new never called }
  claim terminates

  proof limited_replays.too_little_cannot_be_met(graph, limit)
  check_limit(graph, limit)
  choose_within(graph, order_as_added(graph), limit, budget, early_loads)
}

// Like `improve`, within a limit. If values have to be moved, it keeps your order unless it finds
// one with less traffic.
pub fn improve_within(
  graph: Graph,
  order: [NodeId],
  limit: Int,
  budget: Size = default_budget,
  early_loads: Bool = false,
) -> LimitedPlan fails OrderError | LimitError uses nothing {
  claim succeeds == (is_valid_order(graph, order) and is_enough(graph, limit))
  claim if fails OrderError(error) { is_first_mistake(graph, order, error) }
  claim if fails LimitError(error) {
    is_valid_order(graph, order) and names_least_limit(graph, error) and cannot_be_met(graph, limit)
  }

  claim if succeeds { is_right_within(graph, limit, result) }
  claim if succeeds { result.peak <= peak_of(graph, on_demand_order(graph)) }
  claim if succeeds {
    only_moves_if_needed(result, improve(graph, order, budget), limit)
  }

  claim if succeeds and improve(graph, order, budget).peak > limit {
    as_added = fit(graph, order_as_added(graph), limit)
    is_same_or_moves_less(result, fit(graph, order, limit), early_loads)
      and (result.order == order or is_same_or_moves_less(result, as_added, early_loads))
  }

  claim if succeeds and improve(graph, order, budget).peak > limit {
    moves_no_more(result, fit(graph, order_as_added(graph), limit))
      and moves_no_more(result, fit(graph, improve(graph, order, budget).order, limit))
  }

  claim before search_below(budget: given) { given == budget and search_below never called }
  claim before Budget.new(given) { given == budget and Budget.new never called }
  claim terminates

  check_order(graph, order)
  proof limited_replays.too_little_cannot_be_met(graph, limit)
  check_limit(graph, limit)
  choose_within(graph, order, limit, budget, early_loads)
}

// Like `plan_in_order`, within a limit.
pub fn plan_in_order_within(
  graph: Graph,
  order: [NodeId],
  limit: Int,
  early_loads: Bool = false,
) -> LimitedPlan fails OrderError | LimitError uses nothing {
  claim succeeds == (is_valid_order(graph, order) and is_enough(graph, limit))
  claim if fails OrderError(error) { is_first_mistake(graph, order, error) }
  claim if fails LimitError(error) {
    is_valid_order(graph, order) and names_least_limit(graph, error) and cannot_be_met(graph, limit)
  }

  claim if succeeds {
    is_right_within(graph, limit, result) and result.order == order
  }

  claim if succeeds {
    only_moves_if_needed(result, plan_in_order(graph, order), limit)
  }

  claim if succeeds and peak_of(graph, order) > limit {
    is_same_but_for_early_loads(result, fit(graph, order, limit), early_loads)
  }

  claim never uses search_below
  claim terminates

  unlimited = plan_in_order(graph, order)
  proof limited_replays.too_little_cannot_be_met(graph, limit)
  check_limit(graph, limit)
  if unlimited.peak <= limit { return with_nothing_moved(graph, unlimited) }
  load_early_if_asked(graph, fit(graph, order, limit), limit, early_loads)
}
