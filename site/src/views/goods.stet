// One product, as it's drawn on a shelf or in the stockroom.
import icons { Icon }
import ../planner
import ../playback
import ../rules/checks
import ../rules/layout { Display }
import ../rules/plan { Slot }
import ../rules/shelf { Shelf }
import ../selection
import ./art
import ./words

pub view Waiting(slot: Slot) {
  <button
    id="slot-{slot.id}"
    class="plain waiting"
    aria-label={slot.product.name}
    aria-pressed={selection.id == slot.id}
    on.click={selection.toggle(slot.id)}
  >
    <art.Thumbnail product={slot.product}/>
    {slot.product.name}
    <Marks slot={slot}/>
  </button>
}

pub view Standing(slot: Slot, shelf: Shelf) {
  // A product that's being dragged over this shelf has no display here yet.
  live display =
    planner.displays.first_where(it => it.slot.id == slot.id and it.shelf.id == shelf.id)
  live block = @display?.block else shelf.block(slot.product, slot.rows)
  live left = if @display is some(display) { stock_left(display) } else { none }

  <button
    id="slot-{slot.id}"
    class="plain standing"
    aria-label={slot.product.name}
    data-tip={slot.product.name}
    style.--run="{slot.width()}"
    aria-pressed={selection.id == slot.id}
    on.click={selection.toggle(slot.id)}
  >
    <span class="space">
      <span class="pile" style.--rise="{slot.product.height.units * max(@block.high, 1)}">
        <art.Units product={slot.product} rows={slot.rows} block={@block} left={@left}/>
      </span>
      <Marks slot={slot}/>
    </span>
    if @display is some(display) {
      <Ticket display={display} left={@left}/>
    } else {
      <span class="ticket"><b>{slot.product.name}</b></span>
    }
  </button>
}

// It's none while the shelves show the plan, and not a time of day.
fn stock_left(display: Display) -> Int? {
  if playback.minutes == 0 or display.capacity() == 0 { return none }
  planner.trading.left_after(playback.minutes, display.slot.product, display.capacity())
}

view Ticket(display: Display, left: Int?) {
  <span
    class="ticket"
    class.sold-out={if left is none { display.sells_out() } else { left == 0 }}
    class.tight={left is none and display.outlook == :tight}
  >
    <b>{display.slot.product.name}</b>
    <small>
      match left {
        none => "{ticket_line(display)}"
        some(0) => "sold out"
        some(units) => "{units} of {display.capacity()} left"
      }
    </small>
  </span>
}

fn ticket_line(display: Display) -> Text {
  if display.capacity() == 0 { return words.why_empty(display) }
  :sells_out(minutes) = display.outlook else return "holds {display.capacity()}"

  // A ticket has no room for both a day and a time.
  day = planner.trading.hours.after(minutes).day
  when = if day == 1 { words.clock(minutes) } else { "day {day}" }
  "{display.capacity()} · out {when}"
}

view Marks(slot: Slot) {
  <span class="marks">
    if slot.product.is_required {
      <span class="mark required"><Icon name={icons.pin}/></span>
    }
    if slot.is_kept { <span class="mark kept"><Icon name={icons.lock}/></span> }
    if checks.is_hazard(planner.plan, slot) {
      <span class="mark hazard"><Icon name={icons.baby}/></span>
    }
    if planner.separated_sets.any(set => set.members.any(member => member.id == slot.id)) {
      <span class="mark apart"><Icon name={icons.unlink}/></span>
    }
  </span>
}

pub view ReachMark() {
  <span class="reach" role="img" aria-label="Toddlers can reach"><Icon name={icons.baby}/></span>
}

pub view Legend() {
  <ul class="legend" aria-label="Key">
    <li><span class="mark required"><Icon name={icons.pin}/></span>"Required"</li>
    <li><span class="mark kept"><Icon name={icons.lock}/></span>"Kept on its shelf"</li>
    <li>
      <span class="mark hazard"><Icon name={icons.baby}/></span>"Breakable in toddlers’ reach"
    </li>
    <li><ReachMark/>"Toddlers can reach this shelf"</li>
    <li><span class="mark apart"><Icon name={icons.unlink}/></span>"Separated set"</li>
    <li><span class="ticket sold-out"></span>"Sells out"</li>
    <li><span class="ticket tight"></span>"Only just lasts"</li>
  </ul>
}
