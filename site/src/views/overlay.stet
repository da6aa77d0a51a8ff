// The highlights and labels that go over the town.
import icons { Icon }
import shading { Vec2, smoothstep }
import ../draw/highlights
import ../draw/lines { Line }
import ../draw/marks { marks_of }
import ../game
import ../preview { Preview }
import ../report { Shift, change_text, ending_text, is_success, replacement_text, success_text }
import ../tools { Proposal }
import ../viewpoint

pub fn mark_lines() -> List<Line> {
  marks_of(game.town, game.plan, game.morning, is_color_chosen: tools.tool is :brush(_))
}

pub fn highlight_lines() -> List<Line> {
  var lines = List<Line>()
  afterglow = smoothstep(5000, 2500, F32(game.time_since_change.ms()))
  if preview.current is some(shown) and shown.proposal is :opening(_) {
    lines += highlights.of_change(game.town, shown.change, 1)
  } else if game.last_change is some(change) and afterglow > 0 and tools.tool == :alley {
    lines += highlights.of_change(game.town, change, afterglow)
  }

  lines + cursor_lines()
}

fn cursor_lines() -> List<Line> {
  match tools.tool {
    :alley => highlights.of_streets(game.town, [tools.hovered_opening else return []])
    :dump => {
      block = game.town.block_at(tools.pointer else return []) else return []
      highlights.of_streets(game.town, game.town.blocks[block].roads)
    }
    :brush(district) => {
      tags = highlights.of_districts(game.town, tools.shown_layout)
      center = tools.pointer else return tags
      tags + highlights.of_brush(center, tools.brush_radius(), district)
    }
  }
}

pub view Labels() {
  <Label place={game.town.blocks[game.layout.dump].center} meters_above={45}>"Dump"</Label>
  if preview.current is some(shown) {
    <Label
      place={place_of(shown.proposal)}
      meters_above={130}
      class="preview"
      class.cuts-off={shown.cuts_off_more()}
    >
      <span>{title_of(shown)}</span>
      <Effects shown={shown}/>
    </Label>
  }
}

fn place_of(proposal: Proposal) -> Vec2 {
  match proposal {
    :opening(street) => game.town.middle_of(street)
    :dump(block) => game.town.blocks[block].center
    :stroke(_, _) => tools.brush_place else panic("a stroke is under way")
  }
}

fn title_of(shown: Preview) -> Text {
  match shown.proposal {
    :opening(street) if game.layout.is_open[street] =>
      "Close this {game.town.streets[street].kind.name}"
    :opening(street) =>
      "Open this {game.town.streets[street].kind.name}{replacement_text(shown.change)}"
    :dump(_) if shown.change.closed.is_empty() => "Move the dump here"
    :dump(_) => "Move the dump here, and close this alley"
    :stroke(district, _) => {
      gain = shown.report.scores[Int(district)].bags - game.report.scores[Int(district)].bags
      "{district.label} gains {gain.with_commas()} {if gain == 1 { "bag" } else { "bags" }}"
    }
  }
}

view Effects(shown: Preview) {
  (meters, shift) = (shown.change.meters.sum(), Shift.between(game.report, shown.report))
  is_warning = shown.cuts_off_more()

  <strong class.success={meters < 0 and not is_warning} class.danger={meters > 0}>
    {change_text(meters)}
  </strong>
  <p
    class.success={shift is :sooner(_)}
    class.danger={shift is :later(_)}
    class.warning={is_warning}
  >
    if is_warning { <Icon name={icons.triangle_alert}/> }
    {ending_text(game.report, shown.report)}
  </p>
  if is_success(shown.report.ends_at, shown.report.bags_left) {
    <p class="success">{success_text}</p>
  }
}

view Label(place: Vec2, meters_above: F32, children: view(), ...div) {
  pixel = viewpoint.camera.pixel_over(Vec2 { x: place.x, y: place.y - meters_above })
  <div
    class="map-label"
    style.left="{pixel.x.to_int_clamped()}px"
    style.top="{pixel.y.to_int_clamped()}px"
    ...
  >
    children()
  </div>
}

pub view Crosshair(pixel: Vec2) {
  <div
    class="crosshair"
    style.left="{pixel.x.to_int_clamped()}px"
    style.top="{pixel.y.to_int_clamped()}px"
  >
    <Icon name={icons.crosshair}/>
  </div>
}
