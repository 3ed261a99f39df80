// A short account of how the balance is worked out, and of the keys.
import icons
import widgets/dialog
import widgets/shortcuts
import ./commands
import ./controls { IconButton }
import ./rules/bodies

pub view Help() {
  var is_open = false

  <IconButton label="How it works" icon={icons.circle_help} on.click={@is_open = true}/>
  if @is_open {
    <dialog.Dialog class="help" aria-label="How the balance works" on.close={@is_open = false}>
      <header>
        <h2>"How the balance works"</h2>
        <IconButton label="Close" icon={icons.x} on.click={@is_open = false}/>
      </header>
      <p>
        "Rain runs straight off roofs and paving, so a water board asks for new open water to store it. "
        "Each area of a polder is held at its own level, and has to balance by itself."
      </p>
      <ul>
        <li>
          "A shape on a boundary is split between the areas. Where shapes overlap, the top one counts, but a proposed building always does."
        </li>
        <li>"Roofs and paving on ground that's already hard add no demand."</li>
        <li>
          "Select a building to tick Green roof, or paving to tick Permeable. Each is owed at its own ratio."
        </li>
        <li>
          "Draw water at its waterline. It earns credit if it shares a side with its own area's water, or has a culvert to it. "
          "Existing water under {bodies.least_own_water} m² isn't an area's own."
        </li>
        <li>
          "Water that's filled has to be replaced, and so does the smaller part of a ditch that's dammed without a culvert."
        </li>
        <li>"A new bank only earns credit where there's grass for its whole width."</li>
        <li>
          "New water may not join two levels, so it needs a dam at a boundary. Old water under {bodies.least_own_water} m² is no weir, for new water or for a culvert."
        </li>
        <li>
          "No building may stand in the mowing strip along a ditch, or round a new pond that lies in one. Paving may."
        </li>
      </ul>
      <h3>"Surveys and drawings"</h3>
      <p>
        "Import reads GeoJSON in RD meters. A feature's “kind” is a tool's label, and its “name” names it. "
        "An area also takes “level”, “bank_height” and “rise”. A hole is no part of its shape. "
        "A building is ticked if its “green_roof” is true, and paving if its “permeable” is. "
        "Export writes the same form, once an import has tied the plan to RD."
      </p>
      <h3>"Keys"</h3>
      <shortcuts.Sheet commands={commands.all}/>
    </dialog.Dialog>
  }
}
