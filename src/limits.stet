// Which memory limits can be met. Whatever a node doesn't read can wait in storage while it runs,
// so the order makes no difference.

import ./bounds { need_of_node, need_of_requests }
import ./graphs { Graph, NodeId }
import ./memory { memory_alone, requested_size }

pub data LimitError {
  // The least limit that would work.
  least_limit: Int,
  // The lowest-numbered node that needs that much, or if there's none, the requested outputs.
  needed_by: Need,
}

pub type Need = node(NodeId) | requested_outputs

LimitError is Shown {
  fn text(self) -> Text {
    match @needed_by {
      :node(id) => "the limit has to be at least {@least_limit}, for node {id}"
      :requested_outputs => "the limit has to be at least {@least_limit}, for the requested outputs"
    }
  }
}

pub spec fn is_enough(graph: Graph, limit: Int) -> Bool {
  requested_size(graph) <= limit
    and every id in 0..graph.nodes.size { memory_alone(graph, id) <= limit }
}

// The error's limit is enough, and all of it is needed by what the error names.
pub spec fn names_least_limit(graph: Graph, error: LimitError) -> Bool {
  least = error.least_limit
  is_enough(graph, least) and match error.needed_by {
    :node(id) => graph.is_node(id)
      and memory_alone(graph, id) == least
      and every lower in 0..id { memory_alone(graph, lower) < least }
    :requested_outputs => requested_size(graph) == least
      and every id in 0..graph.nodes.size { memory_alone(graph, id) < least }
  }
}

pub fn check_limit(graph: Graph, limit: Int) fails LimitError {
  claim succeeds == is_enough(graph, limit)
  claim if fails error { names_least_limit(graph, error) }

  var least_limit = need_of_requests(graph), needed_by = Need.requested_outputs

  // Going down, a tie goes to the lower node.
  for id in reverse 0..graph.nodes.size {
    invariant requested_size(graph) <= least_limit
    invariant every other in id..graph.nodes.size { memory_alone(graph, other) <= least_limit }
    invariant match needed_by {
      :node(named) => id <= named < graph.nodes.size
        and memory_alone(graph, named) == least_limit
        and every lower in id..named { memory_alone(graph, lower) < least_limit }
      :requested_outputs => requested_size(graph) == least_limit
        and every other in id..graph.nodes.size { memory_alone(graph, other) < least_limit }
    }

    need = need_of_node(graph, id)
    if need >= least_limit { (least_limit, needed_by) = (need, :node(id)) }
  }

  if limit < least_limit { fail LimitError { least_limit, needed_by } }
}
