// Where a label goes, so that it's on the map and hides nothing that's being pointed at.
import shading { Vec2 }

// In CSS pixels, from the map's top left corner.
pub data Area { left: Int, top: Int, right: Int, bottom: Int }

// The least area that holds some pixels, with a margin around them.
pub fn Area.around(pixels: [Vec2], margin: Int) -> Area {
  var least = pixels[0], most = pixels[0]
  for pixel in pixels { (least, most) = (least.min(pixel), most.max(pixel)) }
  Area {
    left: least.x.to_int_clamped() - margin,
    top: least.y.to_int_clamped() - margin,
    right: most.x.to_int_clamped() + margin,
    bottom: most.y.to_int_clamped() + margin,
  }
}

pub fn Area.overlaps(self, other: Area) -> Bool {
  @left < other.right and other.left < @right and @top < other.bottom and other.top < @bottom
}

// A label goes above its subject, or else below it or to one side. If the subject leaves no room,
// as a block may once the map is zoomed in, it goes beside the pointer instead.
pub fn place_label(width: Int, height: Int, subject: Area, pointer: Area, map: Area) -> Area {
  spec fits = width <= map.right - map.left and height <= map.bottom - map.top
  claim result.right - result.left == width and result.bottom - result.top == height
  claim if fits {
    map.left <= result.left
      and result.right <= map.right
      and map.top <= result.top
      and result.bottom <= map.bottom
  }

  claim if fits and has_room_beside(pointer, width, height, map) { not result.overlaps(pointer) }

  spots = spots_beside(subject, width, height, map) + spots_beside(pointer, width, height, map)
  spots.first_where(spot => not spot.overlaps(subject) and not spot.overlaps(pointer))
    else spots.first_where(spot => not spot.overlaps(pointer))
    else spots[0]
}

spec fn has_room_beside(area: Area, width: Int, height: Int, map: Area) -> Bool {
  height <= max(area.top - map.top, map.bottom - area.bottom)
    or width <= max(area.left - map.left, map.right - area.right)
}

fn spots_beside(area: Area, width: Int, height: Int, map: Area) -> List<Area> {
  (across, down) = ((area.left + area.right - width) / 2, (area.top + area.bottom - height) / 2)
  [
    (across, area.top - height),
    (across, area.bottom),
    (area.right, down),
    (area.left - width, down),
  ].map(((x, y)) => {
    (left, top) =
      (max(min(x, map.right - width), map.left), max(min(y, map.bottom - height), map.top))
    Area { left, top, right: left + width, bottom: top + height }
  })
}
