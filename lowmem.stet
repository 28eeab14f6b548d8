// Orders the nodes of a computation graph so that few intermediate results are alive at once, and
// says exactly when each can be released.

pub module

import ./src/graphs
import ./src/orders
import ./src/plans

pub type Graph = graphs.Graph
pub type GraphError = graphs.GraphError
pub type Node = graphs.Node
pub type NodeId = graphs.NodeId
pub type EarlyNode = orders.EarlyNode
pub type OrderError = orders.OrderError
pub type Plan = plans.Plan
pub type Step = plans.Step

// Plans the releases for an order of your own, and leaves the order as it is.
pub fn plan_in_order(graph: Graph, order: [NodeId]) -> Plan fails OrderError {
  plans.schedule(graph, order)
}
