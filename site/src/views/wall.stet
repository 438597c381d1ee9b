// The stockroom and the shop's shelves, which products are dragged among.
import browser
import icons { Icon }
import extra/sortable
import ../commands
import ../editor
import ../planner
import ../rules/checks
import ../rules/layout { Fixture }
import ../rules/plan { Slot }
import ../rules/shelf { Shelf }
import ./clock_bar { ClockBar }
import ./goods
import ./words

// The board's first list is the stockroom, and the shelves follow.
live places: List<Int?> = [none] + layout.walking_order(planner.plan).map(shelf => some(shelf.id))

const unselected_handle = ".sortable-row:has(.standing[aria-pressed=false]) .sortable-handle"

// The styles keep such handles from a finger once one is in use. This is for the first touch after
// a mouse, which has landed by the time that they change.
fn guard_handles(wall: HTMLElement) {
  wall.on_pointerdown(press => {
    handle = press.target?.as<Element>()?.closest(unselected_handle)
    if press.pointer_type != "mouse" and handle is not none { press.stop_propagation() }
  }, capture: true)
}

pub view Wall() {
  // A device may have both a mouse and a touch screen, so this follows whichever came last.
  var is_by_touch = Window.matches_media("(pointer: coarse)")
  live lists = @places.map(place => planner.plan.slots_on(place))
  live board = sortable.board(
    @lists,
    slot => slot.id,
    slot => slot.product.name,
    flow: :across,
    on.move: commands.move(value.id, @places[value.to.list], before: value.before),
  )

  <div
    class="wall"
    on.mount={guard_handles(element)}
    class.by-touch={@is_by_touch}
    on.pointerover={@is_by_touch = event.touch or event.pen}
  >
    <Stockroom board={@board}/>
    if not planner.displays.is_empty() { <ClockBar/> }
    <div class="fixtures">
      for fixture in layout.fixtures(planner.plan) {
        <FixtureCase fixture={fixture} board={@board}/>
      }
    </div>
    if planner.plan.shelves.is_empty() {
      <div class="empty">
        <h2>"Start with a shelf"</h2>
        <p>"Measure its width, its depth, the headroom above it and its height from the floor."</p>
        <button class="primary" on.click={editor.open(:new_shelf(none))}>"New shelf"</button>
      </div>
    } else {
      <footer class="row">
        <goods.Legend/>
        <button class="small add" on.click={editor.open(:new_shelf(none))}>
          <Icon name={icons.plus}/>"New shelf"
        </button>
      </footer>
    }
  </div>
}

view Stockroom(board: sortable.board<Slot, Int>) {
  <section class="stockroom">
    <header>
      <h2>"Stockroom"</h2>
      <p class="muted">
        if planner.plan.slots.is_empty() {
          "There are no products yet."
        } else if planner.plan.slots_on(none).is_empty() {
          "Every product has a place. Drag one here to take it off sale."
        } else {
          "Drag a product to a shelf, or select it to see where it fits."
        }
      </p>
      <div class="row add">
        <button class="small" on.click={editor.open(:slow_sellers)}>
          <Icon name={icons.snail}/>"Find slow sellers"
        </button>
        <button class="small" on.click={editor.open(:changeover)}>
          <Icon name={icons.arrow_left_right}/>"Plan a changeover"
        </button>
        <button class="small" on.click={editor.open(:new_product)}>
          <Icon name={icons.plus}/>"New product"
        </button>
      </div>
    </header>
    <sortable.Column board={board} index={0} label="Stockroom" class="crates">
      view row(slot) { <goods.Waiting slot={slot}/> }
    </sortable.Column>
  </section>
}

// The millimeters that a fixture's drawing spans. It shrinks a little to show what hangs over the
// end of a shelf, and beyond that it scrolls.
fn span(fixture: Fixture) -> Int {
  spans = fixture.shelves.map(shelf => {
    overhang = -layout.spare_width(planner.plan, shelf)
    shelf.width.units + overhang.clamp(0, shelf.width.units / 2)
  })

  spans.max() else 1
}

view FixtureCase(fixture: Fixture, board: sortable.board<Slot, Int>) {
  live title = if fixture.name.is_empty() { "Shop floor" } else { fixture.name }
  live width = fixture.shelves.map(shelf => shelf.width.units).max() else 1

  <section class="fixture" style.--fixture-width="{@width}" style.--span="{span(fixture)}">
    <header class="row">
      <h2>{@title}</h2>
      <button
        class="ghost small add"
        aria-label="Add a shelf to {@title}"
        on.click={editor.open(:new_shelf(fixture.shelves.first()))}
      >
        <Icon name={icons.plus}/>"Shelf"
      </button>
    </header>
    <div class="case">
      for shelf in fixture.shelves { <ShelfDrawing shelf={shelf} board={board}/> }
    </div>
  </section>
}

view ShelfDrawing(shelf: Shelf, board: sortable.board<Slot, Int>) {
  index = @places.find(shelf.id) else return

  <div class="shelf" style.--width="{shelf.width.units}" style.--headroom="{shelf.headroom.units}">
    <ShelfHeading shelf={shelf}/>
    <div class="bay" class.in-reach={checks.is_in_reach(planner.plan, shelf)}>
      <sortable.Column board={board} index={index} label={shelf.name} class="goods">
        view row(slot) { <goods.Standing slot={slot} shelf={shelf}/> }
      </sortable.Column>
      <MoreSign shelf={shelf}/>
    </div>
  </div>
}

// The styles show this only while a shelf that's too full runs on past its panel's edge. The
// keyboard and screen readers skip it, since they reach the products themselves.
view MoreSign(shelf: Shelf) {
  live spare = layout.spare_width(planner.plan, shelf)
  live last_id = planner.plan.slots_on(shelf.id).last()?.id

  if @spare < 0 and @last_id is some(id) {
    <div class="run" aria-hidden="true" style.--run="{shelf.width.units - @spare}">
      <div class="edge">
        <button class="small more" tabindex="-1" on.click={Window.scroll_into_view("slot-{id}")}>
          "More"<Icon name={icons.arrow_right}/>
        </button>
      </div>
    </div>
  }
}

view ShelfHeading(shelf: Shelf) {
  live spare = layout.spare_width(planner.plan, shelf)

  <header>
    <h3>
      <button
        class="plain"
        aria-label="Edit the shelf {shelf.name}"
        on.click={editor.open(:shelf(shelf.id))}
      >
        {shelf.name}<Icon name={icons.pencil}/>
      </button>
    </h3>
    <small class="muted">"{words.cm(shelf.elevation.units)} up"</small>
    if checks.is_in_reach(planner.plan, shelf) {
      <goods.ReachMark/>
    }
    <small class="spare" class.over={@spare < 0}>{words.spare(@spare)}</small>
  </header>
}
