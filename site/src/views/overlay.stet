// The highlights and labels that go over the town.
import icons { Icon }
import shading { Vec2, smoothstep }
import ../draw/highlights
import ../draw/lines { Line }
import ../draw/marks { marks_of }
import ../game
import ../preview
import ../tools
import ../viewpoint
import ./preview_label { PreviewLabel }

pub fn mark_lines() -> List<Line> {
  marks_of(game.town, game.plan, game.morning, is_color_chosen: tools.tool is :brush(_))
}

pub fn highlight_lines() -> List<Line> {
  var lines = List<Line>()
  afterglow = smoothstep(5000, 2500, F32(game.time_since_change.ms()))
  if preview.current is some(shown) and shown.proposal is :opening(_) {
    lines += highlights.of_change(game.town, shown.change, 1)
  } else if game.last_change is some(change) and afterglow > 0 and tools.tool == :alley {
    lines += highlights.of_change(game.town, change, afterglow)
  }

  lines + cursor_lines()
}

fn cursor_lines() -> List<Line> {
  match tools.tool {
    :alley => highlights.of_streets(game.town, [tools.hovered_opening else return []])
    :dump => {
      block = game.town.block_at(tools.pointer else return []) else return []
      highlights.of_streets(game.town, game.town.blocks[block].roads)
    }
    :brush(district) => {
      tags = highlights.of_districts(game.town, tools.shown_layout)
      tags + highlights.of_brush(tools.ring else return tags, district)
    }
  }
}

pub view Labels() {
  <Label place={game.town.blocks[game.layout.dump].center} meters_above={45}>"Dump"</Label>
  if preview.current is some(shown) { <PreviewLabel shown={shown}/> }
}

view Label(place: Vec2, meters_above: F32, children: view()) {
  pixel = viewpoint.camera.pixel_over(Vec2 { x: place.x, y: place.y - meters_above })

  <div
    class="map-label"
    style.left="{pixel.x.to_int_clamped()}px"
    style.top="{pixel.y.to_int_clamped()}px"
  >
    children()
  </div>
}

pub view Crosshair(pixel: Vec2) {
  <div
    class="crosshair"
    style.left="{pixel.x.to_int_clamped()}px"
    style.top="{pixel.y.to_int_clamped()}px"
  >
    <Icon name={icons.crosshair}/>
  </div>
}
