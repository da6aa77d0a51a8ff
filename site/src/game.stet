// The page's state: the town, what the user has decided about it, and the morning that's under way.
import ./rounds/morning { Morning }
import ./routes/plan { Plan }
import ./town/layout { Layout }
import ./town/town { Town }

// Six hours pass in four minutes.
const time_scale = 90

pub var town = Town(1)
pub var layout = Layout(@town)
pub var plan = Plan(@town, @layout)
pub var morning = Morning(@town, @plan)

pub fn pass_time(real_time: Duration) { @morning.advance(real_time * time_scale, @town, @plan) }
