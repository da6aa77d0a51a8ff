// Draws the town from the ground up.
import browser
import gpu
import graphics { Frame, Texture }
import shading { black }
import ../camera { Camera }
import ../town/layout { Layout }
import ../town/town { Town }
import ./ground
import ./lines { Line }
import ./look { Look }
import ./streets

// What's kept on the GPU between frames. It can all be made again if the GPU is lost.
pub type Scene { chart: Texture, paving: gpu.Buffer<Line> }

pub fn Scene.new(town: Town, layout: Layout) -> Scene {
  Scene { chart: ground.chart_of(town), paving: gpu.Buffer.of(streets.paving(town, layout)) }
}

pub fn Scene.draw(self, canvas: HTMLCanvasElement, camera: Camera, seconds: F32) {
  frame = Frame.new(canvas)
  look = Look(9, seconds, camera.shown().size.y / F32(frame.height), camera.meters_per_pixel())
  frame.render_to_screen(black, (edit pass) => {
    pass.camera = camera.shown()
    ground.draw(edit pass, @chart, look)
    lines.draw(edit pass, @paving, look)
  })
}
