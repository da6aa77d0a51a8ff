// Draws the town from the ground up.
import browser
import gpu
import graphics { Frame, Texture }
import shading { black }
import ../camera { Camera }
import ../rounds/morning { Morning }
import ../town/layout { Layout }
import ../town/town { Town }
import ./ground
import ./lines { Line }
import ./look { Look }
import ./piles
import ./scenery
import ./streets
import ./trucks
import ./wildlife

// What's kept between frames. It can all be made again if the GPU is lost.
pub type Scene {
  town: Town,
  chart: Texture,
  bags: gpu.Buffer<piles.Bag>,
  lots: List<scenery.Lot>,
  built: Built,
  figures: List<trucks.Figure> = [],
}

// The parts that depend on the layout.
data Built { layout: Layout, paving: gpu.Buffer<Line>, shapes: gpu.Buffer<scenery.Shape> }

fn Built.new(town: Town, lots: [scenery.Lot], layout: Layout) -> Built {
  Built {
    layout,
    paving: gpu.Buffer.of(streets.paving(town, layout)),
    shapes: gpu.Buffer.of(scenery.shapes_of(lots, town, layout)),
  }
}

pub fn Scene.new(town: Town, layout: Layout) -> Scene {
  lots = scenery.lots_of(town)
  built = Built(town, lots, layout)
  Scene {
    town,
    chart: ground.chart_of(town),
    bags: gpu.Buffer.of(piles.put_out(town)),
    lots,
    built,
  }
}

pub fn Scene.show(edit self, town: Town, layout: Layout) {
  if town.number != @town.number { self = Scene(town, layout) }
  if layout != @built.layout { @built = Built(@town, @lots, layout) }
}

pub fn Scene.draw(
  edit self,
  canvas: HTMLCanvasElement,
  camera: Camera,
  morning: Morning,
  marks: [Line],
  highlights: [Line],
  seconds: F32,
) {
  frame = Frame.new(canvas)
  hour = F32(morning.clock.ms()) / 3_600_000
  look = Look(hour, seconds, camera.shown().size.y / F32(frame.height), camera.meters_per_pixel())
  trucks.follow(edit @figures, morning, @town, @built.layout.big_truck)
  gulls = wildlife.gulls(
    @town.blocks[@built.layout.dump].center,
    morning.progress.bags.at_dump.sum(),
    look,
  )
  frame.render_to_screen(black, (edit pass) => {
    pass.camera = camera.shown()
    ground.draw(edit pass, @chart, look)
    lines.draw(edit pass, @built.paving, look)
    scenery.draw(edit pass, @built.shapes, look)
    lines.draw(edit pass, gpu.Buffer.of(marks), look)
    piles.draw_on_curbs(edit pass, @bags, @town, morning, look)
    piles.draw_heap(edit pass, @town, @built.layout.dump, morning.progress.bags.at_dump, look)
    lines.draw(edit pass, gpu.Buffer.of(highlights), look)
    trucks.draw(edit pass, @figures, look)
    lines.draw(edit pass, gpu.Buffer.of(wildlife.boats(@town, look) + gulls), look)
  })
}
