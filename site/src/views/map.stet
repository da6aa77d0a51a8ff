// The map: its canvas, and what lies over it.
import browser
import icons { Icon }
import ../game
import ../input
import ../report { clock_text, verdict }
import ../tools
import ../viewpoint
import ./frames
import ./help { HelpButton }
import ./overlay { Crosshair, Labels }
import ./toolbar { Toolbar }

pub view TownMap() {
  <div class="map">
    <canvas
      role="img"
      aria-label="A map of an island town, where six garbage trucks paint the streets that they collect"
      on.mount={frames.draw_on(element)}
      tabindex="0"
      on.keydown={input.press_key(event)}
      on.keyup={input.lift_key(event)}
      on.blur={input.lose_focus()}
      on.pointerdown={input.press(event)}
      on.pointermove={input.move(event)}
      on.pointerup={input.lift(event)}
      on.pointercancel={input.cancel(event)}
      on.pointerleave={input.leave(event)}
      on.contextmenu={event.prevent_default()}
      on.wheel.prevent={input.turn_wheel(event)}
    ></canvas>
    <Labels/>
    if tools.is_using_keys and tools.pointer_pixel is some(pixel) { <Crosshair pixel={pixel}/> }
    <Toolbar/>
    <div class="corner">
      <button
        class="ghost icon"
        aria-label="Show the whole town"
        data-tip="Show the whole town"
        on.click={viewpoint.aim_at(:whole_town)}
      >
        <Icon name={icons.maximize}/>
      </button>
      <HelpButton/>
    </div>
    if frames.has_gpu == false {
      <p class="banner">"This page needs WebGPU."</p>
    } else {
      <Outcome/>
    }
  </div>
}

view Outcome() {
  if game.morning.has_stopped() {
    <p class="banner" role="status">
      <strong>{verdict(game.morning.ended_at(), game.morning.bags_left())}</strong>
      <span>"The last truck was done at {clock_text(game.morning.ended_at())}."</span>
    </p>
  }
}
