// Houses, offices, trees and ponds. They're only there to be looked at.
import random { Rng }
import shading { Vec2, mix, noise, vec2 }
import ./town { Block, Town }

// How far buildings stand from the middle of a street.
const setback: F32 = 15

pub type Kind = pond | house | office | tree

// `shade` is a random number from 0.0 to 1.0, so that neighbors differ.
pub data Prop { kind: Kind, center: Vec2, heading: Vec2, half_size: Vec2, height: F32, shade: F32 }

// The props on one of the town's blocks.
pub fn props_on(town: Town, number: Size) -> List<Prop> {
  block = town.blocks[number]
  var rng = random.new(number), props = List<Prop>()
  is_park = rng.chance(0.09)
  if is_park {
    if rng.chance(0.6) { props.push(round_prop(:pond, block.center, 17, edit rng)) }
  } else {
    is_downtown = block.center.length() < 250 + noise(block.center / 300) * 450
    for (from, to) in town.sides_of(block) {
      for building in row_along(from, to, is_downtown, edit rng) {
        add_if_room(edit props, building, town, block)
      }
    }
  }

  for _ in 0..if is_park { 50 } else { 9 } {
    center = block.center + vec2(between(-45, 45, edit rng), between(-45, 45, edit rng))
    add_if_room(
      edit props,
      round_prop(:tree, center, between(5, 8.5, edit rng), edit rng),
      town,
      block,
    )
  }

  props
}

fn between(low: F32, high: F32, edit rng: Rng) -> F32 { mix(low, high, F32(rng.float())) }

fn round_prop(kind: Kind, center: Vec2, radius: F32, edit rng: Rng) -> Prop {
  height = if kind == :pond { 0 } else { radius }
  Prop {
    kind,
    center,
    heading: vec2(1, 0),
    half_size: vec2(radius, radius),
    height,
    shade: between(0, 1, edit rng),
  }
}

fn row_along(from: Vec2, to: Vec2, is_downtown: Bool, edit rng: Rng) -> List<Prop> {
  heading = (to - from).normalize_or_zero()
  scale: F32 = if is_downtown { 1.35 } else { 1 }
  var row = List<Prop>(), along = setback + 3
  while along < (to - from).length() {
    half_size = vec2(between(7, 11, edit rng), between(6, 8, edit rng)) * scale
    row.push(Prop {
      kind: if is_downtown { :office } else { :house },
      center: from + vec2(along + half_size.x, setback + 1 + half_size.y).rotate(heading),
      heading,
      half_size,
      height: if is_downtown { between(8, 17, edit rng) } else { 6 },
      shade: between(0, 1, edit rng),
    })

    along += 2 * half_size.x + 4
  }

  row
}

fn add_if_room(edit props: List<Prop>, prop: Prop, town: Town, block: Block) {
  is_off_streets = town.sides_of(block).all(((from, to)) => {
    inward = (to - from).normalize_or_zero().perpendicular()
    (prop.center - from).dot(inward) - prop.reach(inward) >= setback
  })

  if is_off_streets and props.all(other => prop.is_clear_of(other)) { props.push(prop) }
}

// How far it extends from its center in a direction.
pub fn Prop.reach(self, toward: Vec2) -> F32 {
  if @kind is :pond | :tree { return @half_size.x * 0.85 }
  @heading.dot(toward).abs() * @half_size.x + @heading.cross(toward).abs() * @half_size.y
}

fn Prop.is_clear_of(self, other: Prop) -> Bool {
  axes = [@heading, @heading.perpendicular(), other.heading, other.heading.perpendicular()]
  axes.any(axis => (other.center - @center).dot(axis).abs() > @reach(axis) + other.reach(axis) + 1)
}
