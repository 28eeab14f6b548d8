// Fits an order into a memory limit, by putting values out to storage.

import ./bounds { need_of_node }
import ./graphs { Graph, NodeId }
import ./ledgers { Ledger }
import ./limited_plans { LimitedPlan }
import ./plans { flagged }
import ./value_queues { ValueQueue }

// Which value to put out first.
type Rule = needed_latest | smallest

// Plans a valid order, for a limit that can be met.
pub fn fit(graph: Graph, order: [NodeId], limit: Int) -> LimitedPlan {
  uses = Uses.new(graph, order)
  lighter(
    follow(graph, order, limit, uses, :needed_latest),
    follow(graph, order, limit, uses, :smallest),
  )
}

// The plan with less traffic, or the first if they tie.
pub fn lighter(take first: LimitedPlan, take second: LimitedPlan) -> LimitedPlan {
  if second.traffic() < first.traffic() { second } else { first }
}

fn follow(graph: Graph, order: [NodeId], limit: Int, uses: Uses, rule: Rule) -> LimitedPlan {
  // Between two runs, the idle values are all those in memory.
  var ledger = Ledger.new(graph), idle = ValueQueue.new(graph)
  for at, node in order {
    inputs = graph.nodes[node].inputs
    for input in inputs { idle.remove(input) }
    make_room(edit ledger, edit idle, limit - need_of_node(graph, node))
    load_missing(edit ledger, inputs)
    ledger.run(node)
    for value in inputs + [node] {
      if ledger.evaluation.is_needed(value) {
        idle.add(value, rule.rank(graph.nodes[value].output_size, uses.next_after(value, at)))
      } else {
        ledger.release(value)
      }
    }
  }

  load_missing(edit ledger, flagged(graph.nodes.map(node => node.is_requested)))
  ledger.into_plan()
}

// Puts out idle values, until those that are left fit in the room that the next run leaves them.
fn make_room(edit ledger: Ledger, edit idle: ValueQueue, room: Int) {
  while idle.values.total_size > room and idle.pop() is some(value) { ledger.put_out(value) }
}

fn load_missing(edit ledger: Ledger, values: [NodeId]) {
  for value in values {
    if not ledger.memory.flags[value] { ledger.load(value) }
  }
}

fn Rule.rank(self, size: Size, next_use: Size) -> Int {
  match self {
    :needed_latest => -next_use
    :smallest => size
  }
}

// For each value, the positions in the order of the nodes that read it, in ascending order.
type Uses { positions: List<List<Size>> }

fn Uses.new(graph: Graph, order: [NodeId]) -> Uses {
  var positions = List.filled(graph.nodes.size, List<Size>())
  for at, node in order {
    for input in graph.nodes[node].inputs { positions[input].push(at) }
  }

  Uses { positions }
}

// After its last reader, a value's next use is the end of the order.
fn Uses.next_after(self, value: NodeId, at: Size) -> Size {
  readers = @positions[value]
  readers.get(readers.partition_point(position => position <= at)) else @positions.size
}
