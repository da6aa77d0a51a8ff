// The labels and the crosshair that go over the town.
import icons { Icon }
import shading { Vec2 }
import ../game
import ../preview
import ../viewpoint
import ./preview_label { PreviewLabel }

pub view Labels() {
  <Label place={game.town.blocks[game.layout.dump].center} meters_above={45}>"Dump"</Label>
  if preview.current is some(shown) { <PreviewLabel shown={shown}/> }
}

view Label(place: Vec2, meters_above: F32, children: view()) {
  pixel = viewpoint.camera.pixel_over(Vec2 { x: place.x, y: place.y - meters_above })

  <div
    class="map-label"
    style.left="{pixel.x.to_int_clamped()}px"
    style.top="{pixel.y.to_int_clamped()}px"
  >
    children()
  </div>
}

pub view Crosshair(pixel: Vec2) {
  <div
    class="crosshair"
    style.left="{pixel.x.to_int_clamped()}px"
    style.top="{pixel.y.to_int_clamped()}px"
  >
    <Icon name={icons.crosshair}/>
  </div>
}
