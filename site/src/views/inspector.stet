// The selected product: its rows, its shelf and its forecast.
import icons { Icon }
import locale
import widgets/menus
import ../commands
import ../editor
import ../planner
import ../rules/checks
import ../rules/layout { Display }
import ../rules/plan { Slot }
import ../rules/product { Product }
import ../rules/shelf { Shelf, max_rows }
import ../selection
import ./art
import ./words

pub view Inspector(slot: Slot) {
  <section class="inspector" aria-label="Selected product">
    <header>
      <art.Thumbnail product={slot.product}/>
      <div>
        <h2>{slot.product.name}</h2>
        <small class="muted">
          "{words.size(slot.product)} · {words.money(slot.product.profit)} profit"
        </small>
      </div>
      <button class="ghost icon small" aria-label="Close" on.click={selection.select(none)}>
        <Icon name={icons.x}/>
      </button>
    </header>
    <Badges product={slot.product}/>
    <RowStepper slot={slot}/>
    if planner.displays.first_where(it => it.slot.id == slot.id) is some(display) {
      <Figures display={display}/>
    }
    if slot.shelf_id is not none { <KeepBox slot={slot}/> }
    <footer class="row">
      <PlaceMenu slot={slot}/>
      <button on.click={editor.open(:product(slot.id))}><Icon name={icons.pencil}/>"Edit"</button>
    </footer>
  </section>
}

pub view Badges(product: Product) {
  <span class="badges">
    if product.is_required { <span class="badge primary">"Required"</span> }
    if product.is_breakable { <span class="badge warning">"Breakable"</span> }
    if product.is_stackable { <span class="badge">"Stackable"</span> }
    if not product.set_name.is_blank() { <span class="badge set">{product.set_name}</span> }
  </span>
}

view RowStepper(slot: Slot) {
  <div class="stepper">
    <span>"Rows facing out"</span>
    <button
      class="icon"
      aria-label="One row fewer"
      data-tip="One row fewer"
      data-tip-keys="-"
      disabled={slot.rows == 1}
      on.click={commands.add_rows(slot.id, -1)}
    >
      <Icon name={icons.minus}/>
    </button>
    <output aria-label="Rows">"{slot.rows}"</output>
    <button
      class="icon"
      aria-label="One row more"
      data-tip="One row more"
      data-tip-keys="+"
      disabled={slot.rows == max_rows}
      on.click={commands.add_rows(slot.id, 1)}
    >
      <Icon name={icons.plus}/>
    </button>
  </div>
}

view KeepBox(slot: Slot) {
  <label>
    <input
      type="checkbox"
      aria-label="Keep here"
      checked={slot.is_kept}
      on.change={commands.set_kept(slot.id, checked)}
    />
    "Keep here"
    <small>"No changeover takes it off this shelf."</small>
  </label>
}

view Figures(display: Display) {
  <dl class="figures">
    <dt>{words.arrangement(display.block)}</dt>
    <dd>{display.capacity().with_noun("unit", "units")}</dd>
    <dt>"Sales on {planner.day.phrase}"</dt>
    <dd>{locale.number(display.slot.product.sales.on(planner.day))}</dd>
    <dt>"Forecast"</dt>
    <dd class.danger={display.sells_out()}>{words.outlook(display.outlook)}</dd>
  </dl>
}

view PlaceMenu(slot: Slot) {
  <menus.Menu class.primary={slot.shelf_id is none}>
    view label() {
      if slot.shelf_id is none { "Choose a shelf" } else { "Move to" }
      <Icon name={icons.chevron_down}/>
    }
    for shelf in layout.walking_order(planner.plan) {
      if shelf.id != slot.shelf_id { <Place slot={slot} shelf={shelf}/> }
    }
    if slot.shelf_id is not none {
      <menus.MenuItem on.click={commands.move(slot.id, none)}>
        "Back to the stockroom"
      </menus.MenuItem>
    }
  </menus.Menu>
}

// A shelf to choose, with what would come of it. A product that has a set there goes beside that.
view Place(slot: Slot, shelf: Shelf) {
  live mate = checks.set_mate_on(planner.plan, slot, shelf)
  live left_over = layout.spare_width(planner.plan, shelf) - slot.width()

  <menus.MenuItem on.click={commands.move(slot.id, shelf.id, before: @mate)}>
    <span class="place">
      <b>{shelf.name}</b>
      if @mate is not none { <span class="badge set">"with its set"</span> }
      if checks.is_hazard(planner.plan, Slot { ..slot, shelf_id: shelf.id }) {
        <span class="badge danger">"toddlers"</span>
      }
      if shelf.misfit(slot.product) is some(misfit) {
        <span class="badge danger">{misfit.label}</span>
      } else if @left_over < 0 {
        <span class="badge warning">"needs {words.cm(-@left_over)}"</span>
      } else {
        <span class="badge success">"fits"</span>
      }
    </span>
  </menus.MenuItem>
}
