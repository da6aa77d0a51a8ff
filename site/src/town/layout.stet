// What the user decides: which truck has each street, what's open, where the dump is, and who has
// the big truck.
import ../routes/legs { Leg, reached_from }
import ./ring { Ring }
import ./town { Town }

// Each district has one truck, and they share a color.
pub table District | label: Str | color: u32 {
  coral            | "Coral"    | 0xff6252
  amber            | "Amber"    | 0xffc02e
  lime             | "Lime"     | 0x8bea45
  sky              | "Sky"      | 0x35d3ff
  violet           | "Violet"   | 0xa488ff
  rose             | "Rose"     | 0xff70cf
}

// The lists have an item for each of the town's streets, and `dump` is one of its blocks.
pub type Layout {
  pub readonly district_of: List<District>,
  pub readonly is_open: List<Bool>,
  pub readonly dump: Size,
  pub readonly big_truck: District? = none,
}

// The town's own plan leaves room to do better. Each bank is cut in three whatever its size, only
// every second bridge is open, and the dump is far from the middle.
pub fn Layout.new(town: Town) -> Layout {
  var layout = Layout {
    district_of: town.streets.map(_ => District.coral),
    is_open: town.streets.map(street => street.kind == :road),
    dump: town.block_nearest(town.downstream.perpendicular() * 930 + town.downstream * 130),
  }

  roads = layout.open_streets(town)
  first_bank = reached_from(roads, 0)
  layout.share_out(town, roads.filter(road => first_bank.has(road.from)), [:coral, :sky, :amber])
  layout.share_out(town, roads.filter(road => not first_bank.has(road.from)), [
    :lime, :rose, :violet,
  ])
  for k, bridge in town.streets_of_kind(:bridge) {
    if k % 2 == 0 { layout.toggle(town, bridge) }
  }

  layout
}

fn Layout.share_out(edit self, town: Town, roads: [Leg], districts: [District]) {
  in_order =
    roads.sorted_by(road => town.middle_of(road.street).dot(town.downstream).to_int_clamped())
  for k, road in in_order {
    @district_of[road.street] = districts[k * districts.size / roads.size]
  }
}

// Whether the legs are just the open streets, each once, between the junctions that the town says.
pub spec fn Layout.has_open(self, town: Town, legs: [Leg]) -> Bool {
  (every street in 0..town.streets.size {
    legs.count(leg => leg.street == street) == Int(@is_open.get(street) == true)
  })
    and every leg in legs {
      town.streets.get(leg.street) is some(street)
        and leg.from == street.from
        and leg.to == street.to
    }
}

// The open streets among the town's first `count`, in order.
pub spec fn open_legs(is_open: [Bool], town: Town, count: Int) -> [Leg] {
  if count <= 0 or count > town.streets.size { return [] }
  before = open_legs(is_open, town, count - 1)
  if is_open.get(count - 1) == true { before + [town.leg_along(count - 1)] } else { before }
}

pub fn Layout.open_streets(self, town: Town) -> List<Leg> {
  claim @has_open(town, result)
  claim result == open_legs(@is_open, town, town.streets.size)

  var open = List<Leg>()
  for street in 0..town.streets.size {
    if @is_open[street] { open.push(town.leg_along(street)) }
  }

  open
}

// The junction where trucks tip their loads, at the dump's corner nearest the middle of town.
pub fn Layout.dump_gate(self, town: Town) -> Size {
  claim town.blocks[@dump].corners.has(result)

  town.blocks[@dump].corners.min_by(corner => town.junctions[corner].length().to_int_clamped())
    else panic("a block has corners")
}

// Gives a district each open street whose middle is under the ring, or was on its way here.
pub fn Layout.paint(edit self, town: Town, district: District, ring: Ring, from: Ring? = none) {
  start = from else ring
  for street, is_open in @is_open {
    if is_open and start.passes_over(town.middle_of(street), ring) {
      @district_of[street] = district
    }
  }
}

pub fn Layout.can_toggle(self, town: Town, street: Size) -> Bool {
  town.streets[street].kind != :road and not town.blocks[@dump].alleys.has(street)
}

// Opens or closes an alley or a bridge. A block only has room for one alley at a time.
pub fn Layout.toggle(edit self, town: Town, street: Size) {
  if not @can_toggle(town, street) { return }
  if @is_open[street] {
    @is_open[street] = false
    return
  }

  if town.blocks.find_where(block => block.alleys.has(street)) is some(block) {
    @close_alleys(town, block)
  }

  @district_of[street] = @best_district_for(town, street)
  @is_open[street] = true
}

// A district that's odd at both ends of a new street comes first, since it loses two dots. Next is
// one that reaches both ends, and then the one with the most streets there.
fn Layout.best_district_for(self, town: Town, street: Size) -> District {
  (open, new) = (@open_streets(town), town.streets[street])
  District.all.max_by(district => {
    own = open.filter(leg => @district_of[leg.street] == district)
    (at_start, at_end) =
      (own.count(leg => leg.touches(new.from)), own.count(leg => leg.touches(new.to)))
    (at_start % 2 == 1 and at_end % 2 == 1, at_start > 0 and at_end > 0, at_start + at_end)
  }) else panic("there are districts")
}

pub fn Layout.move_dump(edit self, town: Town, block: Size) {
  @close_alleys(town, block)
  @dump = block
}

// Gives a district the big truck, or leaves nobody with it if that district has it already.
pub fn Layout.toggle_big_truck(edit self, district: District) {
  claim (@big_truck == district) == (old @big_truck != district)
  claim @big_truck == district or @big_truck is none
  claim identical(self, Layout { ..old self, big_truck: @big_truck })

  @big_truck = if @big_truck == district { none } else { district }
}

fn Layout.close_alleys(edit self, town: Town, block: Size) {
  for alley in town.blocks[block].alleys { @is_open[alley] = false }
}
