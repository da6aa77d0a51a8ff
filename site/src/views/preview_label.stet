// The label that says what a change would do.
import icons { Icon }
import shading { Vec2 }
import ../game
import ../placement { Area, place_label }
import ../preview { Preview }
import ../report { Shift, change_text, ending_text, is_success, replacement_text, success_text }
import ../tools { Proposal }
import ../viewpoint

// The room that's kept for the label, in pixels. It holds four lines, two of which may wrap.
const width = 308
const height = 112

pub view PreviewLabel(shown: Preview) {
  outline = outline_of(shown.proposal) else return
  pixels = outline.map(place => viewpoint.camera.pixel_over(place))
  (subject, pointer) =
    (Area.around(pixels, 14), Area.around([tools.pointer_pixel else pixels[0]], 24))
  room = place_label(
    width,
    height,
    subject,
    pointer,
    Area.around([Vec2.zero(), viewpoint.camera.window], -6),
  )

  <div
    class="preview-room"
    class.above={room.bottom <= max(subject.top, pointer.top)}
    style.left="{room.left}px"
    style.top="{room.top}px"
    style.width="{width}px"
    style.height="{height}px"
  >
    <div class="preview" class.cuts-off={shown.cuts_off_more()}>
      <span>
        if shown.cuts_off_more() { <Icon name={icons.triangle_alert} class="warning"/> }
        {title_of(shown)}
      </span>
      <Effects shown={shown}/>
    </div>
  </div>
}

// Some places in the town, between which lies what a proposal is about.
fn outline_of(proposal: Proposal) -> List<Vec2>? {
  match proposal {
    :opening(street) => {
      (from, to) = game.town.ends_of(street)
      [from, to]
    }
    :dump(block) => game.town.blocks[block].corners.map(corner => game.town.junctions[corner])
    :stroke(_, _) => {
      ring = try tools.ring
      [ring.center - ring.radius, ring.center + ring.radius]
    }
  }
}

fn title_of(shown: Preview) -> Text {
  match shown.proposal {
    :opening(street) if game.layout.is_open[street] =>
      "Close this {game.town.streets[street].kind.name}"
    :opening(street) =>
      "Open this {game.town.streets[street].kind.name}{replacement_text(shown.change)}"
    :dump(_) if shown.change.closed.is_empty() => "Move the dump here"
    :dump(_) => "Move the dump here, and close this alley"
    :stroke(district, _) => {
      gain = shown.report.scores[Int(district)].bags - game.report.scores[Int(district)].bags
      "{district.label} gains {gain.with_commas()} {if gain == 1 { "bag" } else { "bags" }}"
    }
  }
}

view Effects(shown: Preview) {
  (meters, shift) = (shown.change.meters.sum(), Shift.between(game.report, shown.report))
  is_warning = shown.cuts_off_more()

  <strong class.success={meters < 0 and not is_warning} class.danger={meters > 0}>
    {change_text(meters)}
  </strong>
  <p
    class.success={shift is :sooner(_)}
    class.danger={shift is :later(_)}
    class.warning={is_warning}
  >
    {ending_text(game.report, shown.report)}
  </p>
  if is_success(shown.report.ends_at, shown.report.bags_left) {
    <p class="success">{success_text}</p>
  }
}
