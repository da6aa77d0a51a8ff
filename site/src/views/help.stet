// The map's legend, and a dialog that explains the idea.
import icons { Icon }
import widgets/dialog
import widgets/shortcuts
import ../commands { all_commands }

pub const map_keys =
  "Arrows move the map, and + and − zoom it. Enter or Space clicks, and can be held to paint."

pub view Legend() {
  <ul class="legend" aria-label="Legend">
    <li class="fresh">"A street, freshly collected"</li>
    <li class="odd">"A junction with an odd number of a truck's streets"</li>
    <li class="planned">
      "A planned repeat, which pairs two odd junctions or links a district's pieces"
    </li>
    <li class="repeated">"A repeat that has been driven"</li>
    <li class="changed">"Repeats that an alley takes away, or adds"</li>
  </ul>
}

pub view HelpButton() {
  var is_open = false

  <button
    class="ghost icon"
    aria-label="How it works"
    data-tip="How it works"
    on.click={@is_open = true}
  >
    <Icon name={icons.info}/>
  </button>
  if @is_open {
    <dialog.Dialog aria-label="How it works" class="help" on.close={@is_open = false}>
      <h2 tabindex="-1" autofocus>"Why trucks double back"</h2>
      <p>
        "A truck that drives into a junction has to drive out again, so it uses up streets in twos. Where an odd number meet, one has to be driven twice. The planner pairs up those odd junctions as cheaply as it can, and repeats the streets between partners."
      </p>
      <p>
        "A new alley flips both of its ends between odd and even, which can reshuffle the pairs far away. A connected district with no odd junctions has no repeats at all."
      </p>
      <p>
        "To finish by noon, share the streets out fairly, shorten the trips to the dump, and open a few good alleys. The bars show where each truck's time goes, and resting the pointer shows what a change would do. Drag to move the map, scroll to zoom, and click a truck's name to ride along."
      </p>
      <p>
        "The town has one big truck, which holds 6,000 bags where the others hold 3,600, so it makes fewer trips to the dump. Press Big in a truck's row to give it to that district, and again to take it away. A truck that loses it with too much aboard stays big until it has tipped."
      </p>
      <p>"With no mouse, press Tab until you reach the map. {map_keys}"</p>
      <shortcuts.Sheet commands={all_commands()}/>
      <button on.click={@is_open = false}>"Close"</button>
    </dialog.Dialog>
  }
}
