// Numbers every route through a flow graph, and recovers all edge counts from a few counters.

pub module

import ./counters
import ./cuts
import ./flow
import ./numbering
import ./traffic

pub type FlowGraph = flow.FlowGraph
pub type Edge = flow.Edge
pub type GraphError = flow.GraphError

pub type Numbering = numbering.Numbering
pub type TooManyRoutes = numbering.TooManyRoutes
pub type NoSuchEdge = cuts.NoSuchEdge
pub type Route = numbering.Route
pub type RouteError = numbering.RouteError

pub type TrafficError = traffic.TrafficError

pub type Placement = counters.Placement
pub type ReadingError = counters.ReadingError
