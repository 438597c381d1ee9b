// The main screen, which has the shelves, and beside them what needs doing.
import ../selection
import ./findings { Findings }
import ./inspector { Inspector }
import ./wall { Wall }

pub view ShelvesScreen() {
  <div class="screen" class.has-selection={selection.slot is not none}>
    <Wall/>
    <aside tabindex="-1">
      if selection.slot is some(slot) { <Inspector slot={slot} key={slot.id}/> }
      <Findings/>
    </aside>
  </div>
}
