// Profiles that users have saved with their cut edges. They have to decode whichever cuts fitting
// would choose now, so never update these numbers.

import pathprofile { Numbering }
import ../samples { row, skips }
import ./helpers { decoded_edges }

test "a saved profile of a row decodes to the same routes" {
  numbering = Numbering.with_cuts(row(7), [0, 1, 4, 5, 8, 9])
  expect numbering.route_count() == 14
  expect decoded_edges(numbering, [1, 3, 8, 12]) == [[1], [2, 5], [7, 8], [11, 12]]
}

test "a saved profile of stages that can be skipped decodes to the same routes" {
  numbering = Numbering.with_cuts(skips(16), [2, 3, 5, 8, 17, 18, 20, 23])
  expect numbering.route_count() == 89
  expect decoded_edges(numbering, [2, 5, 23, 78])
    == [[0, 17], [3], [4, 21, 7, 8], [9, 26, 12, 29, 15]]
}
