// Which memory limits can be met. Whatever a node doesn't read can wait in storage while it runs,
// so the order makes no difference.

import ./bounds { need_of_node, need_of_requests }
import ./graphs { Graph, NodeId }

pub data LimitError {
  // The least limit that would work.
  least_limit: Int,
  // The lowest-numbered node that needs that much, or if there's none, the requested outputs.
  needed_by: Need,
}

pub type Need = node(NodeId) | requested_outputs

LimitError is Shown {
  fn text(self) -> Text {
    match @needed_by {
      :node(id) => "the limit has to be at least {@least_limit}, for node {id}"
      :requested_outputs => "the limit has to be at least {@least_limit}, for the requested outputs"
    }
  }
}

pub fn check_limit(graph: Graph, limit: Int) fails LimitError {
  var least_limit = need_of_requests(graph), needed_by = Need.requested_outputs

  // Going down, a tie goes to the lower node.
  for id in reverse 0..graph.nodes.size {
    need = need_of_node(graph, id)
    if need >= least_limit { (least_limit, needed_by) = (need, :node(id)) }
  }

  if limit < least_limit { fail LimitError { least_limit, needed_by } }
}
