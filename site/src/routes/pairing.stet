// Pairs up points so that the distances between partners add up to as little as possible, by
// Edmonds's blossom algorithm. It has to be exact: a good guess would hide the effect of one alley
// in its own noise.
//
// Each point has a moat around it, and moats widen until they touch. Points are only paired where
// their moats touch, so in the end the pairing costs what the moats add up to, and no pairing can
// cost less. An odd ring of touching moats is a blossom. It's treated as one point, with a moat of
// its own, until it's opened again.

// A line from one point to another.
data Link { from: Int, to: Int }

fn Link.reversed(self) -> Link { Link { from: @to, to: @from } }

// A single point or a blossom. `ring` has a blossom's parts, and `links[k]` leads from part k to
// the next one. `partner` leads from one of the group's points to the group that it's paired with.
data Group {
  points: List<Int>,
  ring: List<Int> = [],
  links: List<Link> = [],
  moat: Int = 0,
  partner: Link? = none,
}

// The search for a partner grows a tree from an unpaired group. Its outer groups widen their moats
// and its inner ones narrow theirs. `up` leads to a group's parent, which the root doesn't have.
data Branch { is_outer: Bool, up: Link? }
type Tree = Map<Int, Branch>

// What stops the moats from changing any further.
type Obstacle = touch(Link) | dry_blossom(Int)

// For each point, `group_of` is the outermost group that it's in, and `reach` is the width of all
// the moats around it.
type Search { groups: List<Group>, group_of: List<Int>, reach: List<Int> }

// How many of the pairs a point is in.
pub spec fn times_paired(pairs: [(Int, Int)], point: Int) -> Int {
  pairs.sum(pair => Int(pair.0 == point) + Int(pair.1 == point))
}

// Whether each of `count` points is in exactly one of the pairs, and they have no others.
pub spec fn is_pairing(pairs: [(Int, Int)], count: Int) -> Bool {
  (every point in 0..count { times_paired(pairs, point) == 1 })
    and every pair in pairs { 0 <= pair.0 < count and 0 <= pair.1 < count }
}

// `distances[a][b]` is the distance between points a and b.
pub fn cheapest_pairs(distances: [List<Int>]) -> List<(Int, Int)> {
  require distances.size % 2 == 0
  proved require distances.size % 2 == 0
  claim is_pairing(result, distances.size)

  pair_off(distances.size, Search.run(distances).into_partners())
}

// Gives each point the partner that the search found for it. The search is only tested, so if it
// named none, or one that's taken, another would do. A slip there could then make a tour longer,
// but couldn't break it.
fn pair_off(count: Size, partners: [Int?]) -> List<(Int, Int)> {
  proved require count % 2 == 0
  claim is_pairing(result, count)

  var single = List.filled_by(count, point => Int(point)), pairs = List<(Int, Int)>()
  while single.size >= 2 {
    invariant every point in single { 0 <= point < count }
    invariant every pair in pairs { 0 <= pair.0 < count and 0 <= pair.1 < count }
    invariant every point in 0..count { times_paired(pairs, point) + single.count_of(point) == 1 }

    point = single.remove(0)
    found = single.find_where(other => other == partners[point])
    pairs.push((point, single.remove(found else 0)))
  }

  pairs
}

fn Search.run(distances: [List<Int>]) -> Search {
  var search = Search {
    groups: List.filled_by(distances.size, point => Group { points: [point] }),
    group_of: List.filled_by(distances.size, point => point),
    reach: List.filled(distances.size, 0),
  }

  for point in 0..distances.size {
    group = search.group_of[point]
    if search.groups[group].partner is none { search.find_partner(group, distances) }
  }

  search
}

fn Search.find_partner(edit self, root: Int, distances: [List<Int>]) {
  root_point = @groups[root].points[0]
  var tree = seedling(root)
  loop {
    (width, obstacle) = @next_obstacle(tree, distances)
    @widen_moats(tree, width)
    match obstacle {
      :dry_blossom(blossom) => {
        @open_blossom(blossom)
        tree = seedling(@group_of[root_point])
      }
      :touch(link) if tree.has(@group_of[link.to]) => @close_blossom(edit tree, link)
      :touch(link) => {
        met = @group_of[link.to]
        partner = @groups[met].partner else return @swap_partners(tree, link)
        tree[met] = Branch { is_outer: false, up: link.reversed() }
        tree[@group_of[partner.to]] = Branch { is_outer: true, up: partner.reversed() }
      }
    }
  }
}

fn seedling(root: Int) -> Tree {
  Map.of([root], group => (group, Branch { is_outer: true, up: none }))
}

// Returns how far the moats can change, and what happens then. A touch wins a tie, so that a
// blossom is only opened once the tree is fully grown, and isn't closed and opened forever.
fn Search.next_obstacle(self, tree: Tree, distances: [List<Int>]) -> (Int, Obstacle) {
  var nearest = @next_touch(tree, distances)
  for id, branch in tree {
    group = @groups[id]
    if not branch.is_outer and not group.ring.is_empty() and group.moat < nearest.0 {
      nearest = (group.moat, :dry_blossom(id))
    }
  }

  nearest
}

fn Search.next_touch(self, tree: Tree, distances: [List<Int>]) -> (Int, Obstacle) {
  is_outer = @group_of.map(group => tree.get(group)?.is_outer)
  var least: Int? = none, link = Link { from: 0, to: 0 }
  for from, row in distances {
    if is_outer[from] != true { continue }
    for to, distance in row {
      if is_outer[to] == false or @group_of[to] == @group_of[from] { continue }

      // Distances are doubled so that two widening moats always meet at a whole number.
      gap = 2 * distance - @reach[from] - @reach[to]
      width = if is_outer[to] == true { gap / 2 } else { gap }
      if least is some(best) and best <= width { continue }
      (least, link) = (width, Link { from, to })
    }
  }

  (least else panic("an even number of points leaves another one unpaired"), :touch(link))
}

fn Search.widen_moats(edit self, tree: Tree, width: Int) {
  for group, branch in tree {
    change = if branch.is_outer { width } else { -width }
    @groups[group].moat += change
    for point in @groups[group].points { @reach[point] += change }
  }
}

fn Search.pair(edit self, link: Link) {
  @groups[@group_of[link.from]].partner = link
  @groups[@group_of[link.to]].partner = link.reversed()
}

// The links that lead from a group up to the root of the tree.
fn Search.path_to_root(self, tree: Tree, group: Int) -> List<Link> {
  var path = List<Link>(), at = group
  while tree.get(at)?.up is some(link) {
    path.push(link)
    at = @group_of[link.to]
  }

  path
}

// The tree has touched an unpaired group, so each group from there up to the root changes partner.
fn Search.swap_partners(edit self, tree: Tree, touch: Link) {
  path = @path_to_root(tree, @group_of[touch.from])
  @pair(touch)
  for k in 1..path.size by 2 { @pair(path[k]) }
}

// Two outer groups have touched, which makes an odd ring with the branches that lead to them.
fn Search.close_blossom(edit self, edit tree: Tree, touch: Link) {
  var down = @path_to_root(tree, @group_of[touch.from])
  var back = @path_to_root(tree, @group_of[touch.to])
  var stem: Link? = none
  while not down.is_empty() and down.last() == back.last() {
    stem = down.pop()
    _ = back.pop()
  }

  links = down.reversed().map(link => link.reversed()) + [touch] + back
  ring = links.map(link => @group_of[link.from])
  points = ring.flat_map(part => @groups[part].points)
  for part in ring { _ = tree.swap_remove(part) }
  for point in points { @group_of[point] = @groups.size }
  tree[@groups.size] = Branch { is_outer: true, up: stem }
  @groups.push(Group { points, ring, links, partner: stem })
}

// One part keeps the blossom's partner, and the others pair off around the ring.
fn Search.open_blossom(edit self, id: Int) {
  blossom = copy @groups[id]
  partner = blossom.partner else panic("only a paired blossom is opened")
  for part in blossom.ring {
    for point in @groups[part].points { @group_of[point] = part }
  }

  base = blossom.ring.find(@group_of[partner.from]) else panic("each point is in one of the parts")
  @pair(partner)
  for k in 1..blossom.ring.size by 2 { @pair(blossom.links[(base + k) % blossom.ring.size]) }
}

fn Search.into_partners(take self) -> List<Int?> {
  var partners = List<Int?>()
  for point in 0..@group_of.size {
    while @group_of[point] != point { @open_blossom(@group_of[point]) }
    partners.push(@groups[point].partner?.to)
  }

  partners
}
