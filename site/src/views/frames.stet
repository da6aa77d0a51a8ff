// Finds a GPU, and on each frame draws the town with its marks and highlights.
import browser
import gpu
import graphics
import shading { smoothstep, vec2 }
import ../draw/highlights
import ../draw/lines { Line }
import ../draw/marks { marks_of }
import ../draw/scene { Scene }
import ../game
import ../input
import ../preview
import ../tools
import ../viewpoint

var screen: HTMLCanvasElement? = none

// This is none until the browser has answered.
pub var has_gpu: Bool? = none

pub fn draw_on(canvas: HTMLCanvasElement) { @screen = canvas }

// A browser may take its GPU away, as after a long sleep, and then have none for a while.
task find_gpu {
  loop {
    @has_gpu = await gpu.start()
    if @has_gpu == true {
      await gpu.lost()
      @has_gpu = none
    }

    await sleep(2s)
  }
}

task draw_frames {
  run while @has_gpu == true and @screen is some(canvas)

  var scene = Scene(game.town, game.layout)
  loop {
    now = await Window.next_frame()
    graphics.resize_to_display(canvas)
    input.fit_window(vec2(F32(max(canvas.client_width, 1)), F32(max(canvas.client_height, 1))))
    scene.show(game.town, tools.shown_layout)
    scene.draw(
      canvas,
      viewpoint.camera,
      game.morning,
      mark_lines(),
      highlight_lines(),
      F32(now / 1000.0),
    )
  }
}

fn mark_lines() -> List<Line> {
  marks_of(game.town, game.plan, game.morning, is_color_chosen: tools.tool is :brush(_))
}

fn highlight_lines() -> List<Line> { change_lines() + cursor_lines() }

// The repeats that an alley's preview would take away and add, or else the last change's, fading.
fn change_lines() -> List<Line> {
  if preview.current is some(shown) and shown.proposal is :opening(_) {
    return highlights.of_change(game.town, shown.change, 1)
  }

  last = game.last_change else return []
  afterglow = smoothstep(5000, 2500, F32((game.time_open - last.made_at).ms()))
  if afterglow <= 0 or tools.tool != :alley { return [] }
  highlights.of_change(game.town, last.change, afterglow)
}

fn cursor_lines() -> List<Line> {
  match tools.tool {
    :alley => {
      some(:opening(street)) = tools.proposal else return []
      highlights.of_streets(game.town, [street])
    }
    :dump => {
      block = game.town.block_at(tools.pointer else return []) else return []
      highlights.of_streets(game.town, game.town.blocks[block].roads)
    }
    :brush(district) => {
      tags = highlights.of_districts(game.town, tools.shown_layout)
      tags + highlights.of_brush(tools.ring else return tags, district)
    }
  }
}
