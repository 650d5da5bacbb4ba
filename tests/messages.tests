// Checks what a user is told when something is refused.

import pathprofile { GraphError, NoSuchEdge, ReadingError, RouteError, TooManyRoutes, TrafficError }

test "a refused graph's message names what's wrong" {
  expect "{GraphError.too_large}" == "the graph has more than 1073741824 nodes or edges"
  expect "{GraphError.bad_entry(7)}" == "the entry, 7, isn't a node of the graph"
  expect "{GraphError.no_exit}" == "the graph has no exit"
  expect "{GraphError.bad_exit(7)}" == "the exit 7 isn't a node of the graph"
  expect "{GraphError.bad_edge(7)}" == "edge 7 has an end that isn't a node of the graph"
  expect "{TooManyRoutes { limit: 7 }}" == "the graph has more routes than max_routes, which is 7"
  expect "{NoSuchEdge { edge: 7 }}" == "the cut 7 isn't an edge of the graph"
}

test "a refused route's message names what's wrong" {
  expect "{RouteError.bad_start}" == "no route starts at that node"
  expect "{RouteError.bad_step(7)}" == "the edge at position 7 can't be taken there"
  expect "{RouteError.unfinished}" == "the edges stop short of an exit"
}

test "the message for refused traffic or readings names what's wrong" {
  expect "{TrafficError.wrong_size}" == "the traffic needs one number for each edge"
  expect "{TrafficError.negative(7)}" == "the traffic on edge 7 is negative"
  expect "{ReadingError.wrong_size}" == "there has to be one reading for each counter"
  expect "{ReadingError.negative(7)}"
    == "no completed runs give these readings: edge 7's count is negative"
  expect "{ReadingError.too_large(7)}" == "edge 7's count is too large for an Int"
}
