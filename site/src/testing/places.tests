// Places that several tests point at. They're in meters from the middle of town, with y growing
// downward.
import shading { Vec2, vec2 }
import ../town/town { Town }

pub const at_sea: Vec2 = vec2(-1300, -850)

// The three bridges that are open when the first town starts.
pub const north_bridge: Vec2 = vec2(220, -727)
pub const middle_bridge: Vec2 = vec2(-58, -32)
pub const south_bridge: Vec2 = vec2(-45, 702)

// A block's two alleys cross in its middle, so this is where to point at one of them.
pub fn near_start_of(alley: Size, town: Town) -> Vec2 {
  (from, to) = town.ends_of(alley)
  from.mix(to, 0.3)
}
