// Made-up layouts, and changes to make to one.
import random
import shading { vec2 }
import ../town/layout { District, Layout }
import ../town/ring { Ring }
import ../town/town { Town }

// What a user might leave after twenty strokes, alleys, bridges and moves of the dump.
pub fn random_layout(town: Town, seed: Int) -> Layout {
  var layout = Layout(town), rng = random.new(seed)
  bridges = town.streets_of_kind(:bridge)
  for _ in 0..20 {
    block = rng.below(town.blocks.size)
    match rng.below(5) {
      0 => layout.move_dump(town, block)
      1 => layout.toggle(town, town.blocks[block].alleys[rng.below(2)])
      2 => layout.toggle(town, bridges[rng.below(bridges.size)])
      else => {
        (district, radius) = (District.all[rng.below(District.all.size)], F32(25 + rng.below(100)))
        from = Ring(town.junctions[rng.below(town.junctions.size)], radius)
        layout.paint(town, district, Ring(town.blocks[block].center, radius), from: from)
      }
    }
  }

  layout
}

pub fn toggled(town: Town, take layout: Layout, street: Size) -> Layout {
  layout.toggle(town, street)
  layout
}

pub fn with_bridges_closed(town: Town, take layout: Layout) -> Layout {
  for bridge in town.streets_of_kind(:bridge) {
    if layout.is_open[bridge] { layout.toggle(town, bridge) }
  }

  layout
}

pub type Edit =
  | paint(district: District, x: i8, y: i8)
  | alley(u16)
  | bridge(u8)
  | dump(u16)
  | close_bridges
  | big_truck(District)

pub fn edited(town: Town, take layout: Layout, change: Edit) -> Layout {
  (alleys, bridges) = (town.streets_of_kind(:alley), town.streets_of_kind(:bridge))
  match change {
    :paint(district, x, y) => layout.paint(town, district, Ring(vec2(F32(x), F32(y)) * 9, 300))
    :alley(k) => layout.toggle(town, alleys[Int(k) % alleys.size])
    :bridge(k) => layout.toggle(town, bridges[Int(k) % bridges.size])
    :dump(k) => layout.move_dump(town, Int(k) % town.blocks.size)
    :close_bridges => return with_bridges_closed(town, layout)
    :big_truck(district) => layout.toggle_big_truck(district)
  }

  layout
}

pub fn random_edit(edit rng: random.Rng) -> Edit {
  match rng.below(8) {
    0 => :close_bridges
    1 | 2 => :bridge(u8(rng.below(256)))
    3 => :alley(u16(rng.below(1000)))
    4 => :dump(u16(rng.below(1000)))
    else => :paint(District.all[rng.below(6)], i8(rng.between(-120, 120)), i8(rng.between(-90, 90)))
  }
}

// Each road goes to one of the first few districts, by lot.
pub fn scattered_layout(town: Town, district_count: Int) -> Layout {
  var layout = Layout(town), rng = random.new(town.number)
  for street in town.streets_of_kind(:road) {
    layout.paint(town, District.all[rng.below(district_count)], Ring(town.middle_of(street), 1))
  }

  layout
}
