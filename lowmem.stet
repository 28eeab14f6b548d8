// Orders the nodes of a computation graph so that few intermediate results are alive at once, and
// says exactly when each can be released.

pub module

must not panic

import ./src/budgets { Budget }
import ./src/depth_first { depth_first_order, on_demand_order }
import ./src/graphs
import ./src/greedy { Preference, greedy_order }
import ./src/limited_plans { is_unmoved, unmoved }
import ./src/limited_replays { cannot_be_met, loads_come_last, stays_within }
import ./src/limits { check_limit, is_enough, names_least_limit }
import ./src/loading { differs_only_in_loads, load_early }
import ./src/memory { peak_of }
import ./src/optimality { no_order_below }
import ./src/orders { check_order, is_first_mistake, is_valid_order, order_as_added }
import ./src/plans
import ./src/replays { loses_nothing, replays_as_reported }
import ./src/searches { Search }
import ./src/spilling { fit, is_fitted, lighter }

pub type Graph = graphs.Graph
pub type GraphError = graphs.GraphError
pub type Node = graphs.Node
pub type NodeId = graphs.NodeId
pub type EarlyNode = orders.EarlyNode
pub type OrderError = orders.OrderError
pub type Plan = plans.Plan
pub type Step = plans.Step
pub type LimitedPlan = limited_plans.LimitedPlan
pub type LimitedStep = limited_plans.LimitedStep
pub type LimitError = limits.LimitError
pub type Need = limits.Need
pub type Total = limited_plans.Total

claim never uses Search.find_order except [search_below]

// About a tenth of a second of searching.
pub const default_budget = 10_000_000

// Finds an order with a low peak. The budget limits the exact search's time and memory, in units of
// about one node or edge that it looks at. A budget of 0 turns the search off. A plan that isn't
// called optimal can be far above the lowest peak, even on a small graph. To guard against that,
// give `improve` an order of your own.
pub fn plan(graph: Graph, budget: Size = default_budget) -> Plan uses nothing {
  claim is_right(graph, result)
  claim keeps_or_beats(graph, result, order_as_added(graph))
  claim result.peak <= peak_of(graph, on_demand_order(graph))
  claim if result.is_optimal { budget > 0 and Search.find_order returned :impossible }
  claim result.is_optimal or Search.find_order returned :out_of_budget
  claim if succeeds { searches_once_with(budget) }
  claim terminates

  search_below(graph, quick_plan(graph, order_as_added(graph)), budget)
}

// Like `plan`, but keeps your order unless it finds one with a lower peak.
pub fn improve(graph: Graph, order: [NodeId], budget: Size = default_budget) -> Plan
    fails OrderError uses nothing {
  claim succeeds == is_valid_order(graph, order)
  claim if fails error { is_first_mistake(graph, order, error) }
  claim if succeeds { is_right(graph, result) }
  claim if succeeds { keeps_or_beats(graph, result, order) }
  claim if succeeds { result.peak <= peak_of(graph, order_as_added(graph)) }
  claim if succeeds { result.peak <= peak_of(graph, on_demand_order(graph)) }
  claim if succeeds and result.order != order {
    keeps_or_beats(graph, result, order_as_added(graph))
  }

  claim if succeeds and result.is_optimal { budget > 0 and Search.find_order returned :impossible }
  claim if succeeds {
    result.is_optimal or Search.find_order returned :out_of_budget
  }

  claim if succeeds { searches_once_with(budget) }
  claim terminates

  check_order(graph, order)
  search_below(graph, quick_plan(graph, order), budget)
}

// Plans the releases for an order of your own, and leaves the order as it is.
pub fn plan_in_order(graph: Graph, order: [NodeId]) -> Plan fails OrderError uses nothing {
  claim succeeds == is_valid_order(graph, order)
  claim if fails error { is_first_mistake(graph, order, error) }
  claim if succeeds {
    is_right(graph, result) and result.order == order and not result.is_optimal
  }

  claim terminates

  plans.schedule(graph, order)
}

// Like `plan`, but moves values to storage and back if that's what it takes to keep memory within
// the limit. With `early_loads`, each load comes one run sooner if that run has room for it, so you
// can read the value in the background. Wait for it before a run that reads it, and at the end.
// A higher limit can give more traffic. So can a larger budget, but never more than a budget of 0.
pub fn plan_within(
  graph: Graph,
  limit: Int,
  budget: Size = default_budget,
  early_loads: Bool = false,
) -> LimitedPlan fails LimitError uses nothing {
  claim succeeds == is_enough(graph, limit)
  claim if fails error {
    names_least_limit(graph, error) and cannot_be_met(graph, limit)
  }

  claim if succeeds { is_right_within(graph, limit, result) }
  claim if succeeds { result.peak <= peak_of(graph, on_demand_order(graph)) }
  claim if succeeds { only_moves_if_needed(result, plan(graph, budget), limit) }

  // None of these orders fits as it is, so `fit` gives the plan that keeping it would.
  claim if succeeds and plan(graph, budget).peak > limit {
    keeps_or_moves_less(result, fit(graph, order_as_added(graph), limit), early_loads)
      and moves_no_more(result, fit(graph, plan(graph, budget).order, limit))
  }

  claim before search_below(budget: given) { given == budget and search_below never called }
  claim before Budget.new(given) { given == budget and Budget.new never called }
  claim terminates

  proof limited_replays.too_little_cannot_be_met(graph, limit)
  check_limit(graph, limit)
  order = order_as_added(graph)
  quick = quick_plan(graph, order)
  unlimited = search_below(graph, quick, budget)
  if unlimited.peak <= limit { return as_it_is(graph, unlimited) }
  fitted = fit_lightest(graph, order, unlimited.order, quick.order, limit)
  time_loads(graph, fitted, limit, early_loads)
}

// Like `improve`, within a limit. If values have to be moved, it keeps your order unless it finds
// one with less traffic.
pub fn improve_within(
  graph: Graph,
  order: [NodeId],
  limit: Int,
  budget: Size = default_budget,
  early_loads: Bool = false,
) -> LimitedPlan fails OrderError | LimitError uses nothing {
  claim succeeds == (is_valid_order(graph, order) and is_enough(graph, limit))
  claim if fails OrderError(error) { is_first_mistake(graph, order, error) }
  claim if fails LimitError(error) {
    is_valid_order(graph, order) and names_least_limit(graph, error) and cannot_be_met(graph, limit)
  }

  claim if succeeds { is_right_within(graph, limit, result) }
  claim if succeeds { result.peak <= peak_of(graph, on_demand_order(graph)) }
  claim if succeeds {
    only_moves_if_needed(result, improve(graph, order, budget), limit)
  }

  claim if succeeds and improve(graph, order, budget).peak > limit {
    as_added = fit(graph, order_as_added(graph), limit)
    keeps_or_moves_less(result, fit(graph, order, limit), early_loads)
      and (result.order == order or keeps_or_moves_less(result, as_added, early_loads))
      and moves_no_more(result, as_added)
      and moves_no_more(result, fit(graph, improve(graph, order, budget).order, limit))
  }

  claim before search_below(budget: given) { given == budget and search_below never called }
  claim before Budget.new(given) { given == budget and Budget.new never called }
  claim terminates

  check_order(graph, order)
  proof limited_replays.too_little_cannot_be_met(graph, limit)
  check_limit(graph, limit)
  quick = quick_plan(graph, order)
  unlimited = search_below(graph, quick, budget)
  if unlimited.peak <= limit { return as_it_is(graph, unlimited) }
  fitted = fit_lightest(graph, order, unlimited.order, quick.order, limit)
  time_loads(graph, fitted, limit, early_loads)
}

// Like `plan_in_order`, within a limit.
pub fn plan_in_order_within(
  graph: Graph,
  order: [NodeId],
  limit: Int,
  early_loads: Bool = false,
) -> LimitedPlan fails OrderError | LimitError uses nothing {
  claim succeeds == (is_valid_order(graph, order) and is_enough(graph, limit))
  claim if fails OrderError(error) { is_first_mistake(graph, order, error) }
  claim if fails LimitError(error) {
    is_valid_order(graph, order) and names_least_limit(graph, error) and cannot_be_met(graph, limit)
  }

  claim if succeeds {
    is_right_within(graph, limit, result) and result.order == order
  }

  claim if succeeds {
    only_moves_if_needed(result, plan_in_order(graph, order), limit)
  }

  claim if succeeds and peak_of(graph, order) > limit {
    keeps(result, fit(graph, order, limit), early_loads)
  }

  claim never uses search_below
  claim terminates

  unlimited = plan_in_order(graph, order)
  proof limited_replays.too_little_cannot_be_met(graph, limit)
  check_limit(graph, limit)
  if unlimited.peak <= limit { return as_it_is(graph, unlimited) }
  time_loads(graph, fit(graph, order, limit), limit, early_loads)
}

// What every plan with a limit promises.
spec fn is_right_within(graph: Graph, limit: Int, candidate: LimitedPlan) -> Bool {
  limited_replays.replays_as_reported(graph, candidate)
    and candidate.peak <= limit
    and stays_within(graph, candidate.steps, limit)
    and limited_replays.loses_nothing(graph, candidate.steps)
    and loads_come_last(candidate.steps)
    and if candidate.is_optimal { no_order_below(graph, candidate.peak) }
}

spec fn only_moves_if_needed(candidate: LimitedPlan, unlimited: Plan, limit: Int) -> Bool {
  if unlimited.peak <= limit { is_unmoved(candidate, unlimited) } else { not candidate.is_optimal }
}

spec fn moves_no_more(candidate: LimitedPlan, other: LimitedPlan) -> Bool {
  candidate.total_written + candidate.total_read <= other.total_written + other.total_read
}

// The plan is the other one, though its loads may have moved if that was asked for.
spec fn keeps(candidate: LimitedPlan, other: LimitedPlan, early_loads: Bool) -> Bool {
  if early_loads { differs_only_in_loads(candidate, other) } else { candidate == other }
}

// The plan only departs from the other for less traffic, so the other wins a tie.
spec fn keeps_or_moves_less(candidate: LimitedPlan, other: LimitedPlan, early_loads: Bool) -> Bool {
  keeps(candidate, other, early_loads) or not moves_no_more(other, candidate)
}

// What every plan promises.
spec fn is_right(graph: Graph, candidate: Plan) -> Bool {
  replays_as_reported(graph, candidate)
    and loses_nothing(graph, candidate.steps)
    and if candidate.is_optimal { no_order_below(graph, candidate.peak) }
}

// There's one search, and one budget. It starts with exactly this much, and pays for each fork out
// of that.
spec fn searches_once_with(budget: Int) -> Bool {
  search_below.calls.size == 1
    and (every search_below(budget: given) returned _ { given == budget })
    and searches.Fork.new.calls.size <= budget
    and Search.new.calls.size == 1
    and (every Search.new(budget: given) returned _ { given == budget })
    and Budget.new.calls.size == 1
}

// The plan only departs from the order for a lower peak, so the order wins a tie.
spec fn keeps_or_beats(graph: Graph, candidate: Plan, order: [NodeId]) -> Bool {
  require every node in order { graph.is_node(node) }

  candidate.order == order or candidate.peak < peak_of(graph, order)
}

// The best of the orders that take no search.
fn quick_plan(graph: Graph, preferred: [NodeId]) -> Plan {
  proved require is_valid_order(graph, preferred)
  claim is_right(graph, result) and not result.is_optimal
  claim keeps_or_beats(graph, result, preferred)
  claim result.peak <= peak_of(graph, order_as_added(graph))
  claim result.peak <= peak_of(graph, on_demand_order(graph))
  claim result.order == preferred or keeps_or_beats(graph, result, order_as_added(graph))

  var best = schedule_proposal(graph, preferred)

  // People tend to write related work together, so their orders make good guides too.
  var guides: List<List<NodeId>> = [best.order]
  guides.push_unique(order_as_added(graph))
  guides.push_unique(depth_first_order(graph))

  // The first order to reach a peak keeps it, so this one goes ahead of the package's own.
  keep_if_better(edit best, graph, order_as_added(graph))
  spec start = best
  for guide in guides {
    invariant is_right(graph, best) and improves_on(best, start) and not best.is_optimal

    keep_if_better(edit best, graph, guide)
    for preference in Preference.all {
      keep_if_better(edit best, graph, greedy_order(graph, preference, guide))
    }
  }

  keep_if_better(edit best, graph, on_demand_order(graph))
  best
}

spec fn improves_on(candidate: Plan, start: Plan) -> Bool {
  candidate.peak < start.peak or candidate.order == start.order
}

// Keeps asking for an order that beats the best one, until there's none or the budget runs out.
fn search_below(graph: Graph, take best: Plan, budget: Size) -> Plan {
  proved require is_right(graph, best) and not best.is_optimal
  claim is_right(graph, result) and improves_on(result, old best)
  claim if result.is_optimal { budget > 0 and Search.find_order returned :impossible }
  claim result.is_optimal or Search.find_order returned :out_of_budget
  claim if budget == 0 { result == old best }
  claim if succeeds { searches.Fork.new.calls.size <= budget }

  var search = Search.new(graph, budget)
  loop {
    // The best peak only falls, so the search is never asked to raise its limit.
    invariant search.graph == graph and best.peak - 1 <= search.limit

    // Wherever the budget runs out, there's a plan to return.
    invariant is_right(graph, best) and improves_on(best, old best) and not best.is_optimal
    invariant searches.Fork.new.calls.size <= budget - search.budget.left
    decreases search.budget.left

    match search.find_order(best.peak - 1, best.order) {
      :found(order) => keep_if_better(edit best, graph, order)
      :impossible => return Plan { ..best, is_optimal: true }
      :out_of_budget => return best
    }
  }
}

fn keep_if_better(edit best: Plan, graph: Graph, order: [NodeId]) {
  proved require is_right(graph, best) and is_valid_order(graph, order)
  claim best == old best
    or (best.peak < old best.peak and is_right(graph, best) and not best.is_optimal)
  claim best == old best or best.order == order
  claim best.peak <= peak_of(graph, order)

  if order == best.order { return }
  candidate = schedule_proposal(graph, order)
  if candidate.peak < best.peak { best = candidate }
}

fn schedule_proposal(graph: Graph, order: [NodeId]) -> Plan {
  proved require is_valid_order(graph, order)

  plans.schedule(graph, order) catch _ { never }
}

fn as_it_is(graph: Graph, take unlimited: Plan) -> LimitedPlan {
  proved require is_right(graph, unlimited)
  claim is_unmoved(result, old unlimited) and limited_replays.replays_as_reported(graph, result)
  claim stays_within(graph, result.steps, result.peak)
    and limited_replays.loses_nothing(graph, result.steps)
    and loads_come_last(result.steps)

  spec original = unlimited
  limited = unmoved(unlimited)
  proof limited_replays.unmoved_plan_replays(graph, original, limited)
  proof limited_replays.sound_plan_does_no_harm(graph, limited)
  limited
}

// Tries the preferred order, the order as added, the one with the lowest peak, and the one that the
// search started from, since a lower peak can mean more traffic. A tie goes to the earlier of
// those.
fn fit_lightest(
  graph: Graph,
  preferred: [NodeId],
  lowest: [NodeId],
  quick: [NodeId],
  limit: Int,
) -> LimitedPlan {
  proved require is_valid_order(graph, preferred) and is_valid_order(graph, lowest)
  proved require is_valid_order(graph, quick) and is_enough(graph, limit)
  claim is_fitted(graph, result.order, limit, result)
  claim keeps_or_moves_less(result, fit(graph, preferred, limit), early_loads: false)
  claim moves_no_more(result, fit(graph, order_as_added(graph), limit))
  claim result.order == preferred
    or keeps_or_moves_less(result, fit(graph, order_as_added(graph), limit), early_loads: false)
  claim moves_no_more(result, fit(graph, lowest, limit))
  claim moves_no_more(result, fit(graph, quick, limit))

  as_added = order_as_added(graph)
  var best = fit(graph, preferred, limit)
  if as_added != preferred { best = lighter(best, fit(graph, as_added, limit)) }
  if lowest != preferred and lowest != as_added { best = lighter(best, fit(graph, lowest, limit)) }
  if quick != preferred and quick != as_added and quick != lowest {
    best = lighter(best, fit(graph, quick, limit))
  }

  best
}

fn time_loads(
  graph: Graph,
  take fitted: LimitedPlan,
  limit: Int,
  early_loads: Bool,
) -> LimitedPlan {
  proved require is_fitted(graph, fitted.order, limit, fitted)
  claim is_fitted(graph, result.order, limit, result) and keeps(result, old fitted, early_loads)

  if early_loads { load_early(graph, fitted, limit) } else { fitted }
}
