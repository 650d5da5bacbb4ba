// Numbers every route through a flow graph, and recovers all edge counts from a few counters.

pub module

import ./flow

pub type FlowGraph = flow.FlowGraph
pub type Edge = flow.Edge
pub type GraphError = flow.GraphError
