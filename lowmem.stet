// Orders the nodes of a computation graph so that few intermediate results are alive at once, and
// says exactly when each can be released.

pub module

import ./src/graphs

pub type Graph = graphs.Graph
pub type GraphError = graphs.GraphError
pub type Node = graphs.Node
pub type NodeId = graphs.NodeId
