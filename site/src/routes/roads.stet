// The streets that are open, and the shortest ways along them.
import graph
import ./legs { Leg, can_reach, reached_from }

// `served` has the junctions that a truck can get to from the dump.
pub type Roads {
  pub readonly streets: List<Leg>,
  pub readonly dump: Size,
  pub readonly served: Set<Size>,
  meters: List<u32>,
  network: graph.Network,
}
  claim every junction: Size {
    @served.has(junction) == can_reach(@streets, @dump, junction)
  }

// `meters` has the length of each of the streets.
pub fn Roads.new(junction_count: Size, streets: [Leg], meters: [u32], dump: Size) -> Roads {
  claim result.streets == streets and result.dump == dump

  ends: List<(Int, Int)> = streets.map(street => (Int(street.from), Int(street.to)))
  network = graph.Network.undirected(junction_count, ends) else panic("streets end at junctions")
  Roads { streets, dump, served: reached_from(streets, dump), meters, network }
}

// How far each of the goals is from the nearest of the starts. They must all be served.
pub fn Roads.distances(self, starts: [Size], goals: [Size]) -> List<Int> {
  paths = @paths_from(starts)
  goals.map(goal => paths.cost(goal) else panic("served junctions are joined"))
}

// The shortest way from one served junction to another.
pub fn Roads.path(self, from: Size, to: Size) -> List<Leg> {
  @legs_of(@network.shortest_path(from, to, @meters) else panic("served junctions are joined"))
}

// The shortest way from any of the starts to any of the goals. They must all be served.
pub fn Roads.shortest_link(self, starts: [Size], goals: [Size]) -> List<Leg> {
  paths = @paths_from(starts)
  nearest = goals.min_by(goal => paths.cost(goal) else panic("served junctions are joined"))
  @legs_of(
    paths.path(nearest else panic("there's a goal")) else panic("served junctions are joined")
  )
}

fn Roads.legs_of(self, path: graph.ShortestPath) -> List<Leg> {
  List.filled_by(path.edges.size, k => Leg {
    street: @streets[path.edges[k]].street,
    from: path.nodes[k],
    to: path.nodes[k + 1],
  })
}

fn Roads.paths_from(self, starts: [Size]) -> graph.ShortestPaths {
  // allow(slow-guard): Checking the starts costs far less than searching from them.
  @network.shortest_paths(starts.map(start => Int(start)), @meters)
}
