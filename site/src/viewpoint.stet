// The page's camera, which the user moves by hand or sends after a truck.
import shading { Vec2, vec2 }
import extra/gestures { Motion }
import ./camera { Camera }
import ./game
import ./town/layout { District }

pub type Aim = by_hand | whole_town | truck(District)

pub var camera = Camera(game.town)
pub var aim = Aim.by_hand

pub fn resize(window: Vec2) { @camera.window = window }

task frame_each_town {
  restart on game.town.number

  window = @camera.window
  (@camera, @aim) = (Camera(game.town), :by_hand)
  resize(window)
}

pub fn aim_at(chosen: Aim) { @aim = chosen }

pub fn move(motion: Motion) {
  @aim = :by_hand
  @camera.move(
    vec2(F32(motion.dx), F32(motion.dy)),
    F32(motion.scale),
    vec2(F32(motion.x), F32(motion.y)),
  )
}

pub fn pass_time(real_time: Duration) {
  seconds = F32(real_time.ms()) / 1000
  match @aim {
    :by_hand => return
    :whole_town => @camera.glide(none, seconds)
    :truck(district) => @camera.glide(game.morning.trucks[Int(district)].place(game.town), seconds)
  }
}
