// The page: it finds a GPU, and draws the town on each frame.
import browser
import gpu
import graphics
import shading { vec2 }
import ./camera { Camera }
import ./draw/scene { Scene }
import ./game
import ./report { clock_text, verdict }
import ./views/panel { Panel }

var screen: HTMLCanvasElement? = none
var has_gpu: Bool? = none

// A browser may take its GPU away, as after a long sleep, and then have none for a while.
task find_gpu {
  loop {
    @has_gpu = await gpu.start()
    if @has_gpu == true {
      await gpu.lost()
      @has_gpu = none
    }

    await sleep(2s)
  }
}

task keep_time {
  var last_frame = await Window.next_frame()
  loop {
    now = await Window.next_frame()

    // A hidden tab gets no frames, so the gap is limited.
    game.pass_time(Duration.from_ms((now.round() - last_frame.round()).to_int_clamped(0, 100)))
    last_frame = now
  }
}

task draw_frames {
  run while @has_gpu == true and @screen is some(canvas)

  var scene = Scene(game.town, game.layout), camera = Camera(game.town)
  loop {
    now = await Window.next_frame()
    graphics.resize_to_display(canvas)
    camera.window = vec2(F32(max(canvas.client_width, 1)), F32(max(canvas.client_height, 1)))
    scene.draw(canvas, camera, game.town, game.morning, F32(now / 1000.0))
  }
}

view Page() {
  <main class="dark">
    <Panel/>
    <div class="map">
      <canvas role="img" aria-label="A map of an island town" on.mount={@screen = element}></canvas>
      if @has_gpu == false { <p class="banner">"This page needs WebGPU."</p> } else { <Outcome/> }
    </div>
  </main>
}

view Outcome() {
  if game.morning.is_over() {
    <p class="banner" role="status">
      <strong>{verdict(game.morning.ended_at(), game.morning.bags_left())}</strong>
      <span>"The last truck was done at {clock_text(game.morning.ended_at())}."</span>
    </p>
  }
}
