// What's marked on the streets: the trucks' paint, the odd junctions and the repeats between them.
import shading { srgb, white }
import ../rounds/morning { Morning }
import ../routes/plan { Plan }
import ../town/town { Town }
import ./lines { Line }
import ./streets { asphalt, color_of }

const repeat_gray = srgb(0x868c95)
const planned_gray = srgb(0xdde2e8)

// Gray goes over color whichever came first, and is narrower, so that the color shows at its edges.
pub fn marks_of(
  town: Town,
  plan: Plan,
  morning: Morning,
  is_color_chosen: Bool = false,
) -> List<Line> {
  var fresh = List<Line>(), repeated = List<Line>()
  open = plan.open_street_numbers()
  for (stripe, done) in morning.stripes_so_far() {
    // Paint would make a closed alley or bridge look open.
    if not open.has(stripe.leg.street) { continue }
    if stripe.is_repeat {
      repeated.push(Line.along(town, stripe.leg, 5, repeat_gray.opaque()).shortened(done))
    } else {
      fresh.push(
        Line.along(town, stripe.leg, 6, color_of(stripe.district).opaque()).shortened(done)
      )
    }
  }

  // Someone who's moving a border needs to see every repeat, so then the dotted lines go
  // underneath.
  (repeats, dotted) = (planned_repeats(town, plan) + repeated, detours(town, morning))
  routes = if is_color_chosen { dotted + repeats } else { repeats + dotted }
  fresh + routes + odd_dots(town, plan)
}

fn planned_repeats(town: Town, plan: Plan) -> List<Line> {
  plan.repeats().flat_map(leg => [
    Line.along(town, leg, 4, asphalt.opaque()),
    Line.along(town, leg, 1.8, planned_gray.opaque()),
  ])
}

fn odd_dots(town: Town, plan: Plan) -> List<Line> {
  odd = plan.tours.flat_map(tour => tour.odd.keys())
  odd.flat_map(junction => [
    Line.disc(town.junctions[junction], 10, asphalt.opaque()),
    Line.disc(town.junctions[junction], 6.5, white.opaque()),
  ])
}

// A dotted line leads each truck that has left its tour to the dump, or back again.
fn detours(town: Town, morning: Morning) -> List<Line> {
  var dotted = List<Line>()
  for truck in morning.trucks {
    :drive(current, :to_dump | :to_tour) = truck.task else continue
    color = color_of(truck.district).mix(white, 0.15).opaque()
    for leg in truck.detour + [current] {
      dotted += [
        Line.along(town, leg, 4.6, asphalt.opaque()),
        Line.along(town, leg, 3, color).dashed(15),
      ]
    }
  }

  dotted
}
