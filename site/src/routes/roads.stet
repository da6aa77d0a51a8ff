// The streets that are open, and the shortest ways along them.
import graph
import ./legs { Leg, can_reach, is_walk, keeps_to, reached_from }

// `served` has the junctions that a truck can get to from the dump.
pub type Roads {
  pub readonly streets: List<Leg>,
  pub readonly dump: Size,
  pub readonly served: Set<Size>,
  meters: List<u32>,
  network: graph.Network,
}
  claim every junction: Size {
    @served.has(junction) == can_reach(@streets, @dump, junction)
  }
  claim @network.has_only_edges(@streets.map(street => (Int(street.from), Int(street.to))), true)

// `meters` has the length of each of the streets.
pub fn Roads.new(junction_count: Size, streets: [Leg], meters: [u32], dump: Size) -> Roads {
  claim result.streets == streets and result.dump == dump

  ends: List<(Int, Int)> = streets.map(street => (Int(street.from), Int(street.to)))
  network = graph.Network.undirected(junction_count, ends) else panic("streets end at junctions")
  Roads { streets, dump, served: reached_from(streets, dump), meters, network }
}

// The shortest way from one served junction to another. It stops searching at the goal, so it's
// quicker than `ways_from`, but nothing is proved of it.
pub fn Roads.path(self, from: Size, to: Size) -> List<Leg> {
  path = @network.shortest_path(from, to, @meters) else panic("served junctions are joined")
  List.filled_by(path.edges.size, k => Leg {
    street: @streets[path.edges[k]].street,
    from: path.nodes[k],
    to: path.nodes[k + 1],
  })
}

// The shortest way from any of the starts to any of the goals. They must all be served.
pub fn Roads.shortest_link(self, starts: [Size], goals: [Size]) -> List<Leg> {
  claim keeps_to(result, @streets)

  ways = @ways_from(starts)
  ways.path_to(goals.min_by(goal => ways.meters_to(goal)) else panic("there's a goal"))
}

// The shortest way to each served junction, from the nearest of some starts.
pub type Ways {
  pub readonly starts: List<Size>,
  pub readonly streets: [Leg],
  paths: graph.ShortestPaths,
}
  claim every to: Size {
    if not @starts.has(to) and @paths.last_step(to) is some((from, edge)) {
      edge < @streets.size and @streets[edge].joins(from, to)
    }
  }

pub fn Roads.ways_from(self, starts: [Size]) -> Ways {
  claim result.starts == starts and result.streets == @streets

  // allow(slow-guard): Checking the starts costs far less than searching from them.
  paths = @network.shortest_paths(starts.map(start => Int(start)), @meters)
  Ways { starts, streets: @streets, paths }
}

pub fn Ways.meters_to(self, goal: Size) -> Int {
  @paths.cost(goal) else panic("served junctions are joined")
}

// This goes back a step at a time, since the library proves each step but not a whole path.
pub fn Ways.path_to(self, goal: Size) -> List<Leg> {
  claim any start in @starts { is_walk(result, start, goal) }
  claim keeps_to(result, @streets)

  var path = List<Leg>(), at = goal
  while not @starts.has(at) {
    invariant is_walk(path, at, goal) and keeps_to(path, @streets)

    (before, edge) = @paths.last_step(at) else panic("served junctions are joined")
    leg = Leg { street: @streets[edge].street, from: before, to: at }
    path.insert(0, leg)
    at = before
  }

  path
}
