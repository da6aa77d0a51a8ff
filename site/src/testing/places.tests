// Places in the first town that several tests point at. They're in meters from its middle, with y
// growing downward.
import shading { Vec2, vec2 }

pub const at_sea: Vec2 = vec2(-1300, -850)

// The three bridges that are open when it starts.
pub const north_bridge: Vec2 = vec2(220, -727)
pub const middle_bridge: Vec2 = vec2(-58, -32)
pub const south_bridge: Vec2 = vec2(-45, 702)
