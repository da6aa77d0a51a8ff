// The map: it finds a GPU, draws the town on each frame, and has its markup.
import browser
import gpu
import graphics
import icons { Icon }
import shading { vec2 }
import ../draw/scene { Scene }
import ../game
import ../input
import ../report { clock_text, verdict }
import ../tools
import ../viewpoint
import ./help { HelpButton }
import ./overlay { Crosshair, Labels, highlight_lines, mark_lines }
import ./toolbar { Toolbar }

var screen: HTMLCanvasElement? = none
var has_gpu: Bool? = none

// A browser may take its GPU away, as after a long sleep, and then have none for a while.
task find_gpu {
  loop {
    @has_gpu = await gpu.start()
    if @has_gpu == true {
      await gpu.lost()
      @has_gpu = none
    }

    await sleep(2s)
  }
}

task draw_frames {
  run while @has_gpu == true and @screen is some(canvas)

  var scene = Scene(game.town, game.layout)
  loop {
    now = await Window.next_frame()
    graphics.resize_to_display(canvas)
    input.fit_window(vec2(F32(max(canvas.client_width, 1)), F32(max(canvas.client_height, 1))))
    scene.show(game.town, tools.shown_layout)
    scene.draw(
      canvas,
      viewpoint.camera,
      game.morning,
      mark_lines(),
      highlight_lines(),
      F32(now / 1000.0),
    )
  }
}

pub view TownMap() {
  <div class="map">
    <canvas
      role="img"
      aria-label="A map of an island town, where six garbage trucks paint the streets that they collect"
      on.mount={@screen = element}
      tabindex="0"
      on.keydown={input.press_key(event)}
      on.keyup={input.lift_key(event)}
      on.blur={input.lose_focus()}
      on.pointerdown={input.press(event)}
      on.pointermove={input.move(event)}
      on.pointerup={input.lift(event)}
      on.pointercancel={input.cancel(event)}
      on.pointerleave={input.leave(event)}
      on.contextmenu={event.prevent_default()}
      on.wheel.prevent={input.turn_wheel(event)}
    ></canvas>
    <Labels/>
    if tools.is_using_keys and tools.pointer_pixel is some(pixel) { <Crosshair pixel={pixel}/> }
    <Toolbar/>
    <div class="corner">
      <button
        class="ghost icon"
        aria-label="Show the whole town"
        data-tip="Show the whole town"
        on.click={viewpoint.aim_at(:whole_town)}
      >
        <Icon name={icons.maximize}/>
      </button>
      <HelpButton/>
    </div>
    if @has_gpu == false { <p class="banner">"This page needs WebGPU."</p> } else { <Outcome/> }
  </div>
}

view Outcome() {
  if game.morning.is_over() {
    <p class="banner" role="status">
      <strong>{verdict(game.morning.ended_at(), game.morning.bags_left())}</strong>
      <span>"The last truck was done at {clock_text(game.morning.ended_at())}."</span>
    </p>
  }
}
