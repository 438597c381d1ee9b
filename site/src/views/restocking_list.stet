// What to bring on a restocking round, in the order that staff pass the shelves.
import fields
import extra/data_table { column }
import ../planner
import ../rules/layout { Display }
import ./words

pub data Errand { id: Int, product: Text, shelf: Text, bring: Int, fill_to: Int, note: Text }
pub Errand is fields.Fields

fn errand_for(display: Display) -> Errand {
  Errand {
    id: display.slot.id,
    product: display.slot.product.name,
    shelf: display.shelf.name,
    bring: planner.trading.to_bring(display.slot.product, display.capacity()),
    fill_to: display.capacity(),
    note: note_for(display),
  }
}

fn note_for(display: Display) -> Text {
  if display.capacity() == 0 { return "No room: {words.why_empty(display)}" }
  if display.outlook == :lasts { "" } else { words.outlook(display.outlook) }
}

pub view RestockingList() {
  live errands = planner.displays.map(errand_for)
  live total = @errands.sum(it => it.bring).with_noun("unit", "units")
  live columns = [
    column("product", "Product", sortable: false, width: 160, cell_class: "wrap"),
    column("shelf", "Shelf", sortable: false, width: 125, cell_class: "wrap"),
    column("bring", "Bring", sortable: false, width: 70),
    column("fill_to", "Fill to", sortable: false, width: 70),
    column("note", "Watch for", sortable: false, width: 185, cell_class: "wrap"),
    column("done", "Done", width: 60, has_data: false),
  ]
  live table = data_table.table(@errands, it => "{it.id}", @columns, is_paged: false)

  <p class="summary">
    "For {planner.day.phrase}, restocking {planner.plan.shop.restocking.label}. "
    "Bring {@total} on each round."
  </p>
  <data_table.Table table={@table} label="Restocking list" cards={false}>
    view cell(errand, field) {
      if field == "done" {
        <span class="tick-box"></span>
      } else {
        "{@table.cell_text(errand, field)}"
      }
    }
  </data_table.Table>
}
