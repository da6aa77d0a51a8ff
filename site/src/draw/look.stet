// What every shader shares: the light at this hour, the size of a pixel, and a few shapes.
import shading { Rgb, Vec2, direction, mix, rgb, saturate, smoothstep }

// `pixel` is the meters across one of the screen's pixels, and `point` across a CSS pixel.
// `seconds` is real time, for waves and wings. `shadow` is where a meter of height casts its
// shadow, and `gloom` fades from 1.0 to 0.0 as the sun comes up.
pub data Look { pixel: F32, point: F32, seconds: F32, sunlight: Rgb, shadow: Vec2, gloom: F32 }

pub fn Look.new(hour: F32, seconds: F32, pixel: F32, point: F32) -> Look {
  to_noon = saturate((hour - 6) / 6)
  gloom = smoothstep(7.1, 5.8, hour)
  sunlight = rgb(1.2, 1, 0.8)
    .mix(rgb(1.08, 1.1, 1.06), smoothstep(7, 10, hour))
    .mix(rgb(0.74, 0.72, 0.92), gloom)
  shadow = direction(2.75 + to_noon * 1.7) * mix(1.9, 0.4, to_noon.sqrt())
  Look { pixel, point, seconds, sunlight, shadow, gloom }
}

// How much of a pixel a shape covers, given the distance to its edge, which is negative inside.
pub fn Look.cover(self, distance: F32) -> F32 { saturate(0.5 - distance / @pixel) }

// How brightly the sun lights a surface that leans this way, where a flat one gets 1.0.
pub fn Look.relief(self, lean: Vec2) -> F32 { 1 - lean.dot(@shadow.normalize_or_zero()) * 0.45 }

// The box is centered on the origin.
pub fn distance_to_box(place: Vec2, half_size: Vec2, rounding: F32) -> F32 {
  outside = place.abs() - half_size + rounding
  outside.max(Vec2.zero()).length() + min(max(outside.x, outside.y), 0) - rounding
}

// An offset as it's seen by something that faces along `heading`, with x forward.
pub fn seen_along(offset: Vec2, heading: Vec2) -> Vec2 {
  Vec2 { x: heading.dot(offset), y: heading.cross(offset) }
}
