// The labels and the crosshair that go over the town.
import icons { Icon }
import shading { Vec2, vec2 }
import ../game
import ../preview
import ../viewpoint
import ./preview_label { PreviewLabel }

pub view Labels() {
  <DumpLabel/>
  if preview.current is some(shown) { <PreviewLabel shown={shown}/> }
}

view DumpLabel() {
  above_yard = game.town.blocks[game.layout.dump].center - vec2(0, 45)
  pixel = viewpoint.camera.pixel_over(above_yard)

  <div
    class="map-label"
    style.left="{pixel.x.to_int_clamped()}px"
    style.top="{pixel.y.to_int_clamped()}px"
  >
    "Dump"
  </div>
}

pub view Crosshair(pixel: Vec2) {
  <div
    class="crosshair"
    style.left="{pixel.x.to_int_clamped()}px"
    style.top="{pixel.y.to_int_clamped()}px"
  >
    <Icon name={icons.crosshair}/>
  </div>
}
