// Turns routes into numbers, and numbers back into routes.

part of numbering

// A route starts at the entry or at a cut edge's target. It either stops at an exit, or has a cut
// edge as its last. It may have no edges, if it starts at an exit.
pub data Route { start: Int, edges: List<Int> }

// Why some edges were refused. `bad_step` has the position of the first that can't be taken.
pub type RouteError = bad_start | bad_step(Int) | unfinished

RouteError is Shown {
  fn text(self) -> Text {
    match self {
      :bad_start => "no route starts at that node"
      :bad_step(at) => "the edge at position {at} can't be taken there"
      :unfinished => "the edges stop short of an exit"
    }
  }
}

// Whether this is one of the graph's routes.
pub spec fn Numbering.is_route(self, route: Route) -> Bool {
  @start_value(route.start) is not none and @is_way_on(route.start, route.edges)
}

// These edges lead from `node` to an exit or through a cut edge, and none before the last is cut.
spec fn Numbering.is_way_on(self, node: Int, edges: [Int]) -> Bool {
  edge = edges.first() else return @graph.is_exit.get(node) == true
  @graph.leaves(edge, node)
    and if @is_cut(edge) { edges.size == 1 } else { @is_way_on(@graph.edges[edge].to, edges[1..]) }
}

// A route's start value, plus its edges' increments.
pub spec fn Numbering.number_of(self, route: Route) -> Int {
  (@start_value(route.start) else 0) + @sum_of(route.edges)
}

spec fn Numbering.sum_of(self, edges: [Int]) -> Int {
  edges.sum(edge => if 0 <= edge < @graph.edges.size { @increment(edge) } else { 0 })
}

// A route's number, which is its start's value plus its edges' increments.
pub fn Numbering.encode(self, route: Route) -> Int fails RouteError {
  claim succeeds == @is_route(route)
  claim if succeeds { result == @number_of(route) and 0 <= result < @route_count() }
  claim never panics
  claim terminates

  var sum = @start_value(route.start) else fail :bad_start
  var node = route.start, is_over = false
  for at, edge in route.edges {
    invariant 0 <= node < @graph.node_count
    invariant sum == (@start_value(route.start) else 0) + @sum_of(route.edges[..at])
    invariant @is_route(route)
      == if is_over { at == route.edges.size } else { @is_way_on(node, route.edges[at..]) }
    invariant if is_over { 0 <= sum < @route_count() } else { @is_safe_sum(sum, node) }

    if is_over or not @graph.leaves(edge, node) { fail :bad_step(at) }
    proof sum_stays_in_range(self, sum, node, edge)
    sum += @increment(edge)
    node = @graph.edges[edge].to
    is_over = @is_cut(edge)
  }

  if not is_over and not @graph.is_exit[node] { fail :unfinished }
  sum
}

// The route that has this number, or none if it isn't in `0..route_count()`.
pub fn Numbering.decode(self, number: Int) -> Route? {
  claim (result is not none) == (0 <= number < @route_count())
  claim if result is some(route) { @is_route(route) and @number_of(route) == number }
  claim never panics
  claim terminates

  if not 0 <= number < @route_count() { return none }

  start = @starts.find(number)
  Route { start: start.owner, edges: @edges_from(start.owner, number - start.first) }
}

// The edges of the route that has this number among those that go on from `start`.
fn Numbering.edges_from(self, start: Int, number: Int) -> List<Int> {
  proved require 0 <= number < @tables.count_from(start)
  claim @is_way_on(start, result) and @number_from(start, result) == number
  claim never panics
  claim terminates

  var edges = List<Int>(), node = start, left = number
  loop {
    invariant 0 <= left < @tables.count_from(node)
    invariant @number_from(start, edges) - @tables.total_shift(node) + left == number
    invariant @goes_to(start, edges, node)
    decreases @tables.ranks[node]

    fork = @tables.fork(node)
    proof way_goes_on(self, start, edges, node, [])
    if left < fork.reserved { return edges }

    share = fork.find(left)
    proof way_goes_on(self, start, edges, node, [share.owner])
    edges.push(share.owner)
    if @is_cut(share.owner) { return edges }

    left -= share.first
    node = @graph.edges[share.owner].to
  }
}

// Tracks a run as it happens. Begin with `initial_sum()`, and call this for each edge that the run
// takes. A cut edge ends a route, and then its number is returned. When the run stops at an exit,
// the sum is the last route's number. Nothing checks that the edges join up.
pub fn Numbering.follow(self, edit sum: Int, edge: Int) -> Int? {
  require 0 <= edge < @graph.edges.size
  claim (result is not none) == @is_cut(edge)
  claim (result else sum) == old sum + @increment(edge)
  claim if @is_cut(edge) { @start_value(@graph.edges[edge].to) == sum }

  sum += @increment(edge)
  if not @is_cut(edge) { return none }

  restart = @start_value(@graph.edges[edge].to) else panic("a cut edge leads to a start")
  replace(edit sum, restart)
}

// The run is the routes that have these numbers, one after another. Each starts at the node that
// the run had reached. The last stops at an exit, and the others end with a cut edge.
pub spec fn Numbering.splits_into(self, run: [Int], numbers: [Int]) -> Bool {
  number = numbers.last() else return false
  any begin in 0..=run.size {
    @has_route_at(run, begin, run.size, number)
      and (every at in begin..run.size { not @ends_route(run[at]) })
      and @is_cut_into(run, begin, numbers[..numbers.size - 1])
  }
}

// The run's first `end` edges are the routes that have these numbers, and each ends with a cut
// edge.
spec fn Numbering.is_cut_into(self, run: [Int], end: Int, numbers: [Int]) -> Bool {
  number = numbers.last() else return end == 0
  run.get(end - 1) is some(edge) and @ends_route(edge) and any begin in 0..end {
    @has_route_at(run, begin, end, number) and @is_cut_into(run, begin, numbers[..numbers.size - 1])
  }
}

spec fn Numbering.has_route_at(self, run: [Int], begin: Int, end: Int, number: Int) -> Bool {
  start = @node_after(run, begin)
  0 <= begin <= end <= run.size
    and @is_way_on(start, run[begin..end])
    and @start_value(start) is some(value)
    and value + @sum_of(run[begin..end]) == number
}

// Where a run is after its first `count` edges.
spec fn Numbering.node_after(self, run: [Int], count: Int) -> Int {
  if run.get(count - 1) is some(edge) { @graph.edges.get(edge)?.to else -1 } else { @graph.entry }
}

spec fn Numbering.ends_route(self, edge: Int) -> Bool {
  0 <= edge < @graph.edges.size and @is_cut(edge)
}

// The numbers of the routes that make up a completed run, in order.
pub fn Numbering.encode_run(self, run: [Int]) -> List<Int> fails RouteError {
  claim succeeds == @graph.completes_from(@graph.entry, run)
  claim if succeeds { @splits_into(run, result) }
  claim if succeeds { result.size == 1 + run.count(edge => @ends_route(edge)) }
  claim never panics
  claim terminates

  var numbers = List<Int>(), sum = @initial_sum(), node = @graph.entry
  spec var begin = 0  // Where the current route began in the run.
  for at, edge in run {
    invariant @graph.completes_from(@graph.entry, run) == @graph.completes_from(node, run[at..])
    invariant 0 <= begin <= at and @is_cut_into(run, begin, numbers)
    invariant every done in begin..at { not @ends_route(run[done]) }
    invariant numbers.size == run[..at].count(done => @ends_route(done))
    invariant @is_safe_sum(sum, node)

    // The current route has come this far without a cut edge, and the sum is its own.
    invariant @goes_to(@node_after(run, begin), run[begin..at], node)
    invariant @start_value(@node_after(run, begin)) is some(value)
      and sum == value + @sum_of(run[begin..at])

    proof way_goes_on(self, @node_after(run, begin), run[begin..at], node, [edge])
    if not @graph.leaves(edge, node) { fail :bad_step(at) }
    proof sum_stays_in_range(self, sum, node, edge)
    if @follow(edit sum, edge) is some(number) {
      numbers.push(number)
      spec begin = at + 1
    }

    node = @graph.edges[edge].to
  }

  if not @graph.is_exit[node] { fail :unfinished }
  proof way_goes_on(self, @node_after(run, begin), run[begin..], node, [])
  numbers.push(sum)
  numbers
}
