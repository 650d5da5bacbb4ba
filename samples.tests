// Graphs for the tests of every module.

import ./flow { FlowGraph }

// A choice of two ways from 0 to 3.
pub fn diamond() -> FlowGraph { FlowGraph(4, [(0, 1), (0, 2), (1, 3), (2, 3)], 0, [3]) }

// A while loop whose head is 1, and whose body has two ways from 2 to 3. Edge 4 goes back.
pub fn while_loop() -> FlowGraph {
  FlowGraph(5, [(0, 1), (1, 2), (2, 3), (2, 3), (3, 1), (1, 4)], 0, [4])
}

// The edges of `length` two-way choices in a row, which make 2^length paths from 0 to `length`.
pub fn choices(length: Int) -> List<(Int, Int)> {
  List.filled_by(2 * length, edge => (edge / 2, edge / 2 + 1))
}
