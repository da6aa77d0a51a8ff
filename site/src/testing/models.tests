// Slow, plain models. They share no code with the program, so that one slip can't change both.
import ../town/layout { District, Layout }
import ../town/town { Town }

// How far each junction is along open streets.
pub fn meters_from(start: Size, town: Town, layout: Layout) -> List<Int?> {
  var meters = List<Int?>.filled(town.junctions.size, none), next = 0
  var improved: List<Size> = [start]
  var neighbors = List.filled(town.junctions.size, List<(Size, Int)>())
  for number, street in town.streets {
    if not layout.is_open[number] { continue }
    neighbors[street.from].push((street.to, street.meters))
    neighbors[street.to].push((street.from, street.meters))
  }

  meters[start] = 0
  while improved.get(next) is some(from) and meters[from] is some(so_far) {
    for (to, length) in neighbors[from] {
      if meters[to] is some(best) and best <= so_far + length { continue }
      meters[to] = so_far + length
      improved.push(to)
    }

    next += 1
  }

  meters
}

// A district's odd junctions, of those that can be reached from the dump.
pub fn odd_by_counting(town: Town, layout: Layout, district: District) -> List<Size> {
  var reached: List<Size> = [town.blocks[layout.dump].corners[0]], odd = List<Size>(), next = 0
  while reached.get(next) is some(junction) {
    var own_streets = 0
    for number, street in town.streets {
      if not layout.is_open[number] or (street.from != junction and street.to != junction) {
        continue
      }

      if layout.district_of[number] == district { own_streets += 1 }
      far_end = if street.from == junction { street.to } else { street.from }
      if not reached.has(far_end) { reached.push(far_end) }
    }

    if own_streets % 2 == 1 { odd.push(junction) }
    next += 1
  }

  odd
}

pub fn capacity_of(district: District, layout: Layout) -> Int {
  if layout.big_truck == district { 6_000 } else { 3_600 }
}
