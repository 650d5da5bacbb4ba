// Turns routes into numbers, and numbers back into routes.

part of numbering

// A route starts at the entry or at a loop's head. It either stops at an exit, or has a cut edge as
// its last. It may have no edges, if it starts at an exit.
pub data Route { start: Int, edges: List<Int> }

// Why some edges were refused. `bad_step` has the position of the first that can't be taken.
pub type RouteError = bad_start | bad_step(Int) | unfinished

RouteError is Shown {
  fn text(self) -> Text {
    match self {
      :bad_start => "no route starts at that node"
      :bad_step(at) => "the edge at position {at} can't be taken there"
      :unfinished => "the edges stop short of an exit"
    }
  }
}

// A route's number, which is its start's value plus its edges' increments.
pub fn Numbering.encode(self, route: Route) -> Int fails RouteError {
  var sum = @start_value(route.start) else fail :bad_start
  var node = route.start, is_over = false
  for at, edge in route.edges {
    if is_over or not @graph.leaves(edge, node) { fail :bad_step(at) }
    sum += @increment(edge)
    node = @graph.edges[edge].to
    is_over = @is_cut(edge)
  }

  if not is_over and not @graph.is_exit[node] { fail :unfinished }
  sum
}

// The route that has this number, or none if it isn't in `0..route_count()`.
pub fn Numbering.decode(self, number: Int) -> Route? {
  if not 0 <= number < @route_count() { return none }

  start = @starts.find(number)
  Route { start: start.owner, edges: @edges_from(start.owner, number - start.first) }
}

// The edges of the route that has this number among those that go on from `start`.
fn Numbering.edges_from(self, start: Int, number: Int) -> List<Int> {
  var edges = List<Int>(), node = start, left = number
  loop {
    fork = @tables.fork(node)
    if left < fork.reserved { return edges }

    share = fork.find(left)
    edges.push(share.owner)
    if @is_cut(share.owner) { return edges }

    left -= share.first
    node = @graph.edges[share.owner].to
  }
}

// Tracks a run as it happens. Begin with a sum of 0, and call this for each edge that the run
// takes. A cut edge ends a route, and then its number is returned. When the run stops at an exit,
// the sum is the last route's number. Nothing checks that the edges join up.
pub fn Numbering.follow(self, edit sum: Int, edge: Int) -> Int? {
  sum += @increment(edge)
  if not @is_cut(edge) { return none }

  restart = @start_value(@graph.edges[edge].to) else panic("a cut edge leads to a start")
  replace(edit sum, restart)
}

// The numbers of the routes that make up a completed run, in order.
pub fn Numbering.encode_run(self, run: [Int]) -> List<Int> fails RouteError {
  var numbers = List<Int>(), sum = 0, node = @graph.entry
  for at, edge in run {
    if not @graph.leaves(edge, node) { fail :bad_step(at) }
    if @follow(edit sum, edge) is some(number) { numbers.push(number) }
    node = @graph.edges[edge].to
  }

  if not @graph.is_exit[node] { fail :unfinished }
  numbers.push(sum)
  numbers
}
