// The map: it finds a GPU, draws the town on each frame, and passes on what the pointer does.
import browser
import gpu
import graphics
import icons { Icon }
import shading { vec2 }
import extra/gestures
import ../draw/scene { Scene }
import ../game
import ../report { clock_text, verdict }
import ../viewpoint

var screen: HTMLCanvasElement? = none
var has_gpu: Bool? = none
var pointers = gestures.Pointers.new()

// A browser may take its GPU away, as after a long sleep, and then have none for a while.
task find_gpu {
  loop {
    @has_gpu = await gpu.start()
    if @has_gpu == true {
      await gpu.lost()
      @has_gpu = none
    }

    await sleep(2s)
  }
}

task draw_frames {
  run while @has_gpu == true and @screen is some(canvas)

  var scene = Scene(game.town, game.layout)
  loop {
    now = await Window.next_frame()
    graphics.resize_to_display(canvas)
    viewpoint.resize(vec2(F32(max(canvas.client_width, 1)), F32(max(canvas.client_height, 1))))
    scene.draw(canvas, viewpoint.camera, game.town, game.plan, game.morning, F32(now / 1000.0))
  }
}

pub view TownMap() {
  <div class="map">
    <canvas
      role="img"
      aria-label="A map of an island town, where six garbage trucks paint the streets that they collect"
      on.mount={@screen = element}
      on.pointerdown={@pointers.press(event)}
      on.pointermove={if @pointers.move(event) is some(motion) { viewpoint.move(motion) }}
      on.pointerup={@pointers.lift(event)}
      on.pointercancel={@pointers.cancel(event)}
      on.wheel.prevent={viewpoint.move(gestures.wheel(event, always_zooms: true))}
    ></canvas>
    <div class="corner">
      <button
        class="ghost icon"
        aria-label="Show the whole town"
        on.click={viewpoint.aim_at(:whole_town)}
      >
        <Icon name={icons.maximize}/>
      </button>
    </div>
    if @has_gpu == false { <p class="banner">"This page needs WebGPU."</p> } else { <Outcome/> }
  </div>
}

view Outcome() {
  if game.morning.is_over() {
    <p class="banner" role="status">
      <strong>{verdict(game.morning.ended_at(), game.morning.bags_left())}</strong>
      <span>"The last truck was done at {clock_text(game.morning.ended_at())}."</span>
    </p>
  }
}
