// The walls that fitting puts up as it climbs through a layout's levels. Each stands just above a
// level, and has a weight.

type Wall { level: F64, weight: F64 }

pub type Walls {
  level: F64,
  // The weight of the wall above this level, if it has one. The level's own edges don't cross it.
  overhead: F64?,
  // The walls below, lowest first. Each is heavier than the next, since any edge that crosses one
  // from here on crosses the higher ones too.
  below: List<Wall>,
}

pub fn Walls.new() -> Walls { Walls { level: -F64.infinity(), overhead: none, below: [] } }

// Moves to a level that's no lower than the last.
pub fn Walls.climb_to(edit self, level: F64) {
  claim never panics

  if level > @level and @overhead.take() is some(weight) {
    @below.truncate(@below.partition_point(wall => wall.weight > weight))
    @below.push(Wall { level: @level, weight })
  }

  @level = level
}

// Puts up a wall just above this level.
pub fn Walls.raise(edit self, weight: F64) { @overhead = max(weight, @overhead else weight) }

// The weight of the heaviest wall that an edge crosses, going from here down to `level`.
pub fn Walls.heaviest_down_to(self, level: F64) -> F64? {
  claim never panics

  @below.get(@below.partition_point(wall => wall.level < level))?.weight
}
