// Labels to cut out for the shelves' edges, which tell staff what goes where.
import ../planner
import ../rules/layout { Display }
import ../rules/shelf { Shelf }
import ./art
import ./words

pub view Strips() {
  <p class="muted">
    "Cut along the dashes. Each label says how far from the shelf’s left end its product stands."
  </p>
  for shelf in layout.walking_order(planner.plan) { <Strip shelf={shelf}/> }
}

view Strip(shelf: Shelf) {
  live displays = planner.displays.filter(it => it.shelf.id == shelf.id and it.capacity() > 0)

  if @displays.is_empty() { return }
  <section class="strip" aria-label={shelf.name}>
    <h3>"{shelf.name} " <small class="muted">{shelf.fixture}</small></h3>
    <ol>
      for display in @displays key display.slot.id { <Label display={display}/> }
    </ol>
  </section>
}

view Label(display: Display) {
  live product = display.slot.product
  live end = display.start + display.block.across * @product.width.units

  <li>
    <small class="position">
      "{display.shelf.name} · {words.cm(display.start)} to {words.cm(@end)}"
    </small>
    <b class="name"><art.Thumbnail product={@product}/>{@product.name}</b>
    <span class="fill">"Fill to " <b>"{display.capacity()}"</b></span>
    <small class="how">
      {words.arrangement(display.block)}
      if @product.is_breakable { <b>" · Fragile"</b> }
    </small>
  </li>
}
