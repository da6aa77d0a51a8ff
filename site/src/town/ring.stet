// The brush's ring, and the places that it passes over as it moves.
import shading { Vec2, saturate }

// In meters.
pub data Ring { center: Vec2, radius: F32 }

pub fn Ring.new(center: Vec2, radius: F32) -> Ring { Ring { center, radius } }

// Whether a ring passes over a place on its way to being `end`. If the map has zoomed, it has grown
// or shrunk evenly along the way.
pub fn Ring.passes_over(self, place: Vec2, end: Ring) -> Bool {
  (offset, way) = (place - @center, end.center - @center)
  growth = end.radius - @radius
  outrun = way.length_squared() - growth * growth

  // This is how far along it covers the place best. If it moves no more than it grows or shrinks,
  // the larger end covers all the rest.
  best = if outrun > 0 {
    saturate((offset.dot(way) + @radius * growth) / outrun)
  } else if growth > 0 {
    F32(1)
  } else {
    F32(0)
  }

  (offset - way * best).length() <= @radius + growth * best
}
