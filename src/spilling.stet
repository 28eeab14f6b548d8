// Fits an order into a memory limit, by putting values out to storage.

import ./bounds { need_of_node }
import ./graphs { Graph, NodeId }
import ./ledgers { Ledger }
import ./limited_plans { LimitedPlan }
import ./plans { flagged }
import ./value_queues { ValueQueue }

// Which value to put out first.
type Rule = needed_latest | smallest | largest_among(Set<Trip>)

// A value's stay in storage, named by the position in the order of the use that it's loaded for.
data Trip { value: NodeId, next_use: Size }

// Plans a valid order, for a limit that can be met.
pub fn fit(graph: Graph, order: [NodeId], limit: Int) -> LimitedPlan {
  uses = Uses.new(graph, order)
  lighter(
    follow_without_waste(graph, order, limit, uses, :needed_latest),
    follow_without_waste(graph, order, limit, uses, :smallest),
  )
}

// A rule can put out a small value, and then a larger one that would have been enough. So this
// plans again, from just the trips that the rule made. Those are known to make room for every run,
// so traffic can't rise. And since the largest go first, a run wouldn't fit with any one of them
// kept.
fn follow_without_waste(
  graph: Graph,
  order: [NodeId],
  limit: Int,
  uses: Uses,
  rule: Rule,
) -> LimitedPlan {
  trips = trips_in(follow(graph, order, limit, uses, rule))
  follow(graph, order, limit, uses, :largest_among(trips))
}

fn trips_in(plan: LimitedPlan) -> Set<Trip> {
  var trips = Set<Trip>(), run_count: Size = 0
  for step in plan.steps {
    if step is :run(_) { run_count += 1 }
    if step is :load(value) { trips.add(Trip { value, next_use: run_count }) }
  }

  trips
}

// The plan with less traffic, or the first if they tie.
pub fn lighter(take first: LimitedPlan, take second: LimitedPlan) -> LimitedPlan {
  if second.traffic() < first.traffic() { second } else { first }
}

fn follow(graph: Graph, order: [NodeId], limit: Int, uses: Uses, rule: Rule) -> LimitedPlan {
  // Between two runs, the idle values are all those in memory.
  var ledger = Ledger.new(graph), idle = ValueQueue.new(graph)
  for at, node in order {
    inputs = graph.nodes[node].inputs
    for input in inputs { idle.remove(input) }
    make_room(edit ledger, edit idle, limit - need_of_node(graph, node))
    load_missing(edit ledger, inputs)
    ledger.run(node)
    for value in inputs + [node] {
      if ledger.evaluation.is_needed(value) {
        trip = Trip { value, next_use: uses.next_after(value, at) }
        idle.add(value, rule.rank(trip, graph.nodes[value].output_size))
      } else {
        ledger.release(value)
      }
    }
  }

  load_missing(edit ledger, flagged(graph.nodes.map(node => node.is_requested)))
  ledger.into_plan()
}

// Puts out idle values, until those that are left fit in the room that the next run leaves them.
fn make_room(edit ledger: Ledger, edit idle: ValueQueue, room: Int) {
  while idle.values.total_size > room and idle.pop() is some(value) { ledger.put_out(value) }
}

fn load_missing(edit ledger: Ledger, values: [NodeId]) {
  for value in values {
    if not ledger.memory.flags[value] { ledger.load(value) }
  }
}

// The lowest rank goes first.
fn Rule.rank(self, trip: Trip, size: Size) -> Int {
  match self {
    :needed_latest => -trip.next_use
    :smallest => size
    :largest_among(trips) => if trips.has(trip) { -size } else { 1 }
  }
}

// For each value, the positions in the order of the nodes that read it, in ascending order.
type Uses { positions: List<List<Size>> }

fn Uses.new(graph: Graph, order: [NodeId]) -> Uses {
  var positions = List.filled(graph.nodes.size, List<Size>())
  for at, node in order {
    for input in graph.nodes[node].inputs { positions[input].push(at) }
  }

  Uses { positions }
}

// After its last reader, a value's next use is the end of the order.
fn Uses.next_after(self, value: NodeId, at: Size) -> Size {
  readers = @positions[value]
  readers.get(readers.partition_point(position => position <= at)) else @positions.size
}
