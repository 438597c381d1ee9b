// A planner for a museum gift shop's shelves.
import widgets/tooltips
import ./views/wall { Wall }

view Page() {
  <main><Wall/></main>
  <tooltips.Tooltips/>
}
