// A made-up town: the parts of it that the user can't change. Places are in meters from its middle.
import random
import shading { Vec2, saturate }
import ../routes/legs { Leg }
import ./quilt { Quilt }

// There are few enough towns for the tests to check every one.
pub const town_count = 100
pub type TownNumber = Int where 1 <= it <= town_count

// Alleys and bridges can be opened and closed, and nobody puts bags out along them.
pub type Kind = road | alley | bridge

pub data Street { from: Size, to: Size, meters: u32, kind: Kind }

// `roads` has the four streets around the block, and `alleys` the two that could be opened across
// it.
pub data Block { corners: List<Size>, center: Vec2, roads: List<Size>, alleys: List<Size> }

// `streets` includes every alley and bridge that could be opened, so its numbers never change.
pub type Town {
  pub readonly number: TownNumber,
  pub readonly junctions: List<Vec2>,
  pub readonly streets: List<Street> = [],
  pub readonly blocks: List<Block> = [],
  pub readonly downstream: Vec2,
}

pub fn Town.new(number: TownNumber) -> Town {
  var rng = random.new(number)
  Quilt { corners, blocks, crossings, downstream } = Quilt(edit rng)
  var town = Town { number, junctions: corners, downstream }, paved = Map<(Size, Size), Size>()
  for block in blocks {
    var roads = List<Size>()
    for k, from in block {
      to = block[(k + 1) % 4]
      road = paved.get_or_insert((min(from, to), max(from, to)), town.streets.size)
      if road == town.streets.size { town.add_street(from, to, :road) }
      roads.push(road)
    }

    town.add_block(block, roads)
  }

  for k in 1..crossings.size by 3 { town.add_street(crossings[k].0, crossings[k].1, :bridge) }
  town
}

fn Town.add_street(edit self, from: Size, to: Size, kind: Kind) {
  meters = (@junctions[to] - @junctions[from]).length().to_int_clamped(1, 1000)
  @streets.push(Street { from, to, meters: u32(meters), kind })
}

fn Town.add_block(edit self, corners: [Size], roads: [Size]) {
  [a, b, c, d] = corners else panic("a block has four corners")
  center = (@junctions[a] + @junctions[b] + @junctions[c] + @junctions[d]) / 4
  @blocks.push(Block { corners, center, roads, alleys: [@streets.size, @streets.size + 1] })
  @add_street(a, c, :alley)
  @add_street(b, d, :alley)
}

pub fn Town.leg_along(self, street: Size) -> Leg {
  Leg { street, from: @streets[street].from, to: @streets[street].to }
}

pub fn Town.ends_of(self, street: Size) -> (Vec2, Vec2) {
  (@junctions[@streets[street].from], @junctions[@streets[street].to])
}

pub fn Town.middle_of(self, street: Size) -> Vec2 {
  (from, to) = @ends_of(street)
  from.mix(to, 0.5)
}

pub fn Town.curb_meters(self) -> List<Size> {
  @streets.map(street => if street.kind == :road { Size(street.meters) } else { 0 })
}

// A block's sides, in clockwise order.
pub fn Town.sides_of(self, block: Block) -> List<(Vec2, Vec2)> {
  List.filled_by(4, k => (@junctions[block.corners[k]], @junctions[block.corners[(k + 1) % 4]]))
}

pub fn Town.block_at(self, place: Vec2) -> Size? {
  @blocks.find_where(
    block => @sides_of(block).all(((from, to)) => (to - from).cross(place - from) >= 0)
  )
}

// The alley or bridge that a person means by pointing at a place.
pub fn Town.opening_at(self, place: Vec2) -> Size? {
  if @block_at(place) is some(block) { return @street_nearest(place, @blocks[block].alleys) }
  bridge = @street_nearest(place, @streets_of_kind(:bridge))
  if @distance_to(bridge, place) < 120 { bridge } else { none }
}

pub fn Town.block_nearest(self, place: Vec2) -> Size {
  numbers = List.filled_by(@blocks.size, block => Size(block))
  numbers.min_by(block => (@blocks[block].center - place).length().to_int_clamped())
    else panic("a town has blocks")
}

pub fn Town.streets_of_kind(self, kind: Kind) -> List<Size> {
  List
    .filled_by(@streets.size, street => Size(street))
    .filter(street => @streets[street].kind == kind)
}

// The nearest of some streets, of which there must be at least one.
pub fn Town.street_nearest(self, place: Vec2, streets: [Size]) -> Size {
  streets.min_by(street => (@distance_to(street, place) * 100).to_int_clamped())
    else panic("there's a street")
}

pub fn Town.distance_to(self, street: Size, place: Vec2) -> F32 {
  (from, to) = @ends_of(street)
  distance_to_segment(place, from, to)
}

pub fn distance_to_segment(place: Vec2, from: Vec2, to: Vec2) -> F32 {
  along = saturate((place - from).dot(to - from) / max((to - from).length_squared(), 0.001))
  (place - from.mix(to, along)).length()
}
