type Small = Int where 0 <= it <= 3

test "the heaviest wall is the one that a look at every wall finds" (steps: List<(Small, Small?)>) {
  var walls = Walls(), raised = List<Wall>(), level = 0
  for (rise, weight) in steps {
    level += rise
    walls.climb_to(F64(level))
    if weight is some(amount) {
      walls.raise(F64(amount))
      raised.push(Wall { level: F64(level), weight: F64(amount) })
    }

    for target in 0..=level {
      crossed = raised.filter(wall => F64(target) <= wall.level < F64(level))
      expect walls.heaviest_down_to(F64(target)) == crossed.map(wall => wall.weight).max()
    }
  }
}
