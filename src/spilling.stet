// Fits an order into a memory limit, by putting values out to storage.

import ./bounds { need_of_node }
import ./graphs { Graph, NodeId, are_ascending }
import ./ledgers { Ledger }
import ./limited_plans { LimitedPlan }
import ./limited_replays { holds_what_is_needed, is_finished }
import ./limits { is_enough }
import ./memory
import ./node_flags { flagged }
import ./orders { is_valid_order }
import ./promises { is_right_within }
import ./value_queues { Rank, ValueQueue }
import ./value_sets { ValueSet }

// Which value someone who was planning by hand might put out first. A tie in traffic goes to the
// earlier rule.
type HandRule = needed_latest | smallest | least_size_per_wait

// An order is gone through twice for each hand rule. The second pass has the trips that the first
// one made, and only takes those that are needed.
type Pass = by_hand(HandRule) | dropping_needless(Set<Trip>)

// A value's stay in storage, named by the position in the order of the use that it's loaded for.
data Trip { value: NodeId, next_use: Size }

fn HandRule.rank(self, size: Size, last_use: Size, next_use: Size) -> Rank {
  match self {
    :needed_latest => Rank.highest_first(next_use)
    :smallest => Rank.lowest_first(size)
    :least_size_per_wait => Rank.lowest_first(size, per: next_use - last_use)
  }
}

fn Pass.rank(self, trip: Trip, size: Size, last_use: Size) -> Rank {
  match self {
    :by_hand(rule) => rule.rank(size, last_use, trip.next_use)
    :dropping_needless(trips) if trips.has(trip) => Rank.highest_first(size)
    // The first pass's trips make enough room, so a value that ranks behind them all stays.
    :dropping_needless(_) => Rank.behind_highest_first()
  }
}

// The lightest of the hand rules' plans.
pub fn fit(graph: Graph, order: [NodeId], limit: Int) -> LimitedPlan {
  proved require is_valid_order(graph, order) and is_enough(graph, limit)
  claim is_right_within(graph, limit, result) and result.order == order and not result.is_optimal
  claim never panics
  claim terminates

  uses = Uses.new(graph, order)
  var best = follow_without_waste(graph, order, limit, uses, HandRule.all[0])
  for rule in HandRule.all[1..] {
    best = lighter(best, follow_without_waste(graph, order, limit, uses, rule))
  }

  best
}

// A rule can put out a small value, and then a larger one that would have been enough. So this
// plans again, from just the trips that the rule made. Those are known to make room for every run,
// so traffic can't rise. And since the largest go first, a run wouldn't fit with any one of them
// kept.
fn follow_without_waste(
  graph: Graph,
  order: [NodeId],
  limit: Int,
  uses: Uses,
  rule: HandRule,
) -> LimitedPlan {
  proved require is_valid_order(graph, order) and is_enough(graph, limit)
  proved require uses.positions.size == graph.nodes.size
  claim is_right_within(graph, limit, result) and result.order == order and not result.is_optimal

  trips = trips_in(follow(graph, order, limit, uses, :by_hand(rule)))
  follow(graph, order, limit, uses, :dropping_needless(trips))
}

fn trips_in(plan: LimitedPlan) -> Set<Trip> {
  var trips = Set<Trip>(), run_count: Size = 0
  for step in plan.steps {
    if step is :run(_) { run_count += 1 }
    if step is :load(value) { trips.add(Trip { value, next_use: run_count }) }
  }

  trips
}

// The plan with less traffic, or the first if they tie.
pub fn lighter(take first: LimitedPlan, take second: LimitedPlan) -> LimitedPlan {
  if second.traffic() < first.traffic() { second } else { first }
}

fn follow(graph: Graph, order: [NodeId], limit: Int, uses: Uses, pass: Pass) -> LimitedPlan {
  proved require is_valid_order(graph, order) and is_enough(graph, limit)
  proved require uses.positions.size == graph.nodes.size
  claim is_right_within(graph, limit, result) and result.order == order and not result.is_optimal

  // Between two runs, the idle values are all those in memory.
  var ledger = Ledger.new(graph), idle = ValueQueue.new(graph)
  for at, node in order {
    spec done = ledger.evaluation.state()

    invariant ledger.order == order[..at] and done == memory.flags_of(graph, order[..at])
    invariant idle.values.flags == ledger.memory.flags and ledger.peak <= limit

    // Nothing has been loaded since the last run, so values can still be put out.
    invariant ledger.is_before_loads()

    // No value is lost: whatever is still needed is in memory or in storage.
    invariant holds_what_is_needed(graph, ledger.state())

    prove memory.is_ready(graph, done, node)
    prove done.with_item_at(node, true) == memory.flags_of(graph, order[..at + 1])
    prepare(edit ledger, edit idle, node, limit)
    proof memory.size_with_flag(graph, ledger.memory.flags, node, true)
    ledger.run(node)

    // Only these values can have stopped being needed.
    proof memory.only_inputs_stop_being_needed(graph, done, node)
    release_or_queue(edit ledger, edit idle, graph.nodes[node].inputs + [node], at, uses, pass)
  }

  load_requests(edit ledger)
  plan = ledger.into_plan()
  proof limited_replays.sound_plan_does_no_harm(graph, plan)
  plan
}

// Makes room for a node to run, and brings its inputs into memory.
fn prepare(edit ledger: Ledger, edit idle: ValueQueue, node: NodeId, limit: Int) {
  spec graph = old ledger.evaluation.graph
  proved require idle.values.graph == graph and idle.values.flags == ledger.memory.flags
  proved require memory.is_ready(graph, ledger.evaluation.state(), node)
  proved require holds_what_is_needed(graph, ledger.state())
    and memory.memory_alone(graph, node) <= limit
  proved require ledger.is_before_loads()
  claim ledger.has_loads_last()
  claim ledger.has_same_runs_as(old ledger) and idle.values.graph == graph
  claim holds_what_is_needed(graph, ledger.state()) and ledger.peak <= max(old ledger.peak, limit)
  claim ledger.memory.total_size + graph.nodes[node].output_size + graph.nodes[node].scratch_size
    <= limit
  claim every value in 0..graph.nodes.size {
    if graph.nodes[node].inputs.has(value) {
      ledger.memory.flags[value] and not idle.values.flags[value]
    } else {
      ledger.memory.flags[value] == idle.values.flags[value]
    }
  }

  inputs = ledger.evaluation.graph.nodes[node].inputs
  for at, input in inputs {
    invariant idle.values.graph == graph
    invariant every value in 0..graph.nodes.size {
      idle.values.flags[value] == (ledger.memory.flags[value] and not inputs[..at].has(value))
    }

    idle.remove(input)
  }

  room = limit - need_of_node(ledger.evaluation.graph, node)
  while idle.values.total_size > room and idle.pop() is some(value) {
    invariant ledger.has_same_runs_as(old ledger) and ledger.peak == old ledger.peak
    invariant holds_what_is_needed(graph, ledger.state()) and idle.values.graph == graph
    invariant ledger.is_before_loads()
    invariant every other in 0..graph.nodes.size {
      idle.values.flags[other] == (ledger.memory.flags[other] and not inputs.has(other))
    }

    decreases idle.values.flags.count(flag => flag)

    ledger.put_out(value)
  }

  proof if every flag in idle.values.flags { not flag } {
    memory.size_of_nothing(graph, idle.values.flags)
  }

  prove every input in inputs { memory.alive(graph, ledger.evaluation.state())[input] } by {
    prove graph.nodes[input].consumers.has(node)
  }

  prove idle.values.total_size <= room
  load_missing(edit ledger, inputs)
  prove every input in inputs { ledger.memory.flags[input] and not idle.values.flags[input] }
  prove memory.size_among(graph, inputs, idle.values.flags) == 0
  prove memory.size_among(graph, inputs, ledger.memory.flags)
    == inputs.sum(input => Int(graph.nodes[input].output_size))
  proof memory.size_differs_among(graph, ledger.memory.flags, idle.values.flags, inputs)
}

// Deals with the values that the run at this position has just read or made.
fn release_or_queue(
  edit ledger: Ledger,
  edit idle: ValueQueue,
  values: [NodeId],
  at: Size,
  uses: Uses,
  pass: Pass,
) {
  spec graph = old ledger.evaluation.graph
  proved require are_ascending(values, 0, graph.nodes.size)
    and uses.positions.size == graph.nodes.size
  proved require is_settled_except(ledger, idle.values, values) and ledger.is_before_loads()
  claim ledger.has_same_runs_as(old ledger) and ledger.peak == old ledger.peak
  claim is_settled_except(ledger, idle.values, []) and ledger.is_before_loads()

  for index, value in values {
    invariant ledger.has_same_runs_as(old ledger) and ledger.peak == old ledger.peak
    invariant is_settled_except(ledger, idle.values, values[index..]) and ledger.is_before_loads()

    if ledger.evaluation.is_needed(value) {
      trip = Trip { value, next_use: uses.next_after(value, at) }
      idle.add(
        value,
        pass.rank(trip, ledger.evaluation.graph.nodes[value].output_size, last_use: at),
      )
    } else {
      ledger.release(value)
    }
  }
}

// The values in use are in memory. Any other is held if it's needed, and idle if it's in memory.
spec fn is_settled_except(ledger: Ledger, idle: ValueSet, in_use: [NodeId]) -> Bool {
  graph = ledger.evaluation.graph
  done = ledger.evaluation.state()
  idle.graph == graph and every value in 0..graph.nodes.size {
    if in_use.has(value) {
      done[value] and ledger.memory.flags[value] and not idle.flags[value]
    } else {
      idle.flags[value] == ledger.memory.flags[value]
        and (ledger.memory.flags[value] or ledger.storage.flags[value])
          == memory.alive(graph, done)[value]
    }
  }
}

fn load_requests(edit ledger: Ledger) {
  spec graph = old ledger.evaluation.graph
  proved require holds_what_is_needed(graph, ledger.state())
  proved require every node in 0..graph.nodes.size { ledger.evaluation.state()[node] }
  claim ledger.has_same_runs_as(old ledger) and is_finished(graph, ledger.state())
  claim ledger.peak <= max(old ledger.peak, memory.requested_size(graph))
  claim if (old ledger).has_loads_last() { ledger.has_loads_last() }

  load_missing(edit ledger, flagged(ledger.evaluation.graph.nodes.map(node => node.is_requested)))
  prove ledger.memory.flags == memory.alive(graph, ledger.evaluation.state())
  proof memory.held_at_the_end(graph, ledger.evaluation.state())
}

fn load_missing(edit ledger: Ledger, values: [NodeId]) {
  spec graph = old ledger.evaluation.graph
  proved require every value in values {
    graph.is_node(value) and (ledger.memory.flags[value] or ledger.storage.flags[value])
  }

  claim has_loaded(old ledger, ledger, values)

  for value in values {
    proof memory.size_with_flag(graph, ledger.memory.flags, value, true)
    if not ledger.memory.flags[value] { ledger.load(value) }
  }
}

spec fn has_loaded(before: Ledger, after: Ledger, values: [NodeId]) -> Bool {
  after.has_same_runs_as(before)
    and after.storage.flags == before.storage.flags
    and (if before.has_loads_last() { after.has_loads_last() })
    and after.peak <= max(before.peak, after.memory.total_size)
    and every value, flag in before.memory.flags {
      after.memory.flags[value] == (flag or values.has(value))
    }
}

// For each value, the positions in the order of the nodes that read it, in ascending order.
type Uses { positions: List<List<Size>> }

fn Uses.new(graph: Graph, order: [NodeId]) -> Uses {
  proved require is_valid_order(graph, order)
  claim result.positions.size == graph.nodes.size

  var positions = List.filled(graph.nodes.size, List<Size>())
  for at, node in order {
    for input in graph.nodes[node].inputs { positions[input].push(at) }
  }

  Uses { positions }
}

// After its last reader, a value's next use is the end of the order.
fn Uses.next_after(self, value: NodeId, at: Size) -> Size {
  proved require 0 <= value < @positions.size

  readers = @positions[value]
  readers.get(readers.partition_point(position => position <= at)) else @positions.size
}
