// The bar over the map, from which a tool is chosen.
import icons { Icon }
import ../tools { Tool }
import ../town/layout { District }
import ./help { map_keys }

table hint_for(tool: Tool) -> Str {
  :alley    => "Click a block to open an alley, or the river for a bridge. Try joining two white dots."
  :dump     => "Click a block to move the dump there."
  :brush(_) => "Tags show whose each street is. Drag over streets to give them to this truck. Zoom in for a finer brush."
}

pub view Toolbar() {
  <div class="toolbar">
    <div role="group" aria-label="Tools">
      <button class="ghost" aria-pressed={tools.tool == :alley} on.click={tools.choose(:alley)}>
        <Icon name={icons.route}/>"Alley"
      </button>
      <button class="ghost" aria-pressed={tools.tool == :dump} on.click={tools.choose(:dump)}>
        <Icon name={icons.trash_2}/>"Dump"
      </button>
      <span class="muted wide-only">"Paint"</span>
      for district in District.all {
        <button
          class="ghost icon swatch {district.name}"
          aria-label="Paint {district.label}"
          aria-pressed={tools.tool == :brush(district)}
          on.click={tools.choose(:brush(district))}
        ></button>
      }
    </div>
    <p>{hint_for(tools.tool)}</p>
    if tools.is_using_keys { <p>{map_keys}</p> }
  </div>
}
