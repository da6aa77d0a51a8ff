// The page: it finds a GPU, and draws the town on each frame.
import browser
import gpu
import graphics
import shading { vec2 }
import ./camera { Camera }
import ./draw/scene { Scene }
import ./town/layout { Layout }
import ./town/town { Town }

var screen: HTMLCanvasElement? = none
var has_gpu: Bool? = none

// A browser may take its GPU away, as after a long sleep, and then have none for a while.
task find_gpu {
  loop {
    @has_gpu = await gpu.start()
    if @has_gpu == true {
      await gpu.lost()
      @has_gpu = none
    }

    await sleep(2s)
  }
}

task draw_frames {
  run while @has_gpu == true and @screen is some(canvas)

  town = Town(1)
  scene = Scene(town, Layout(town))
  var camera = Camera(town)
  loop {
    now = await Window.next_frame()
    graphics.resize_to_display(canvas)
    camera.window = vec2(F32(max(canvas.client_width, 1)), F32(max(canvas.client_height, 1)))
    scene.draw(canvas, camera, F32(now / 1000.0))
  }
}

view Page() {
  <main>
    <canvas role="img" aria-label="A map of an island town" on.mount={@screen = element}></canvas>
    if @has_gpu == false { <p>"This page needs WebGPU."</p> }
  </main>
}
