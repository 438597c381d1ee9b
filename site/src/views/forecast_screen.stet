// How long each product's stock lasts, on a timeline from opening to the first restock.
import fields
import extra/data_table { column }
import ../planner
import ../rules/forecast { Outlook }
import ../rules/layout { Display }
import ../rules/product { Product }
import ./art
import ./words

pub data Line {
  id: Int,
  product: Product,
  shelf: Text,
  holds: Int,
  wanted: Int,
  // The minutes for which there's stock, up to the first restock.
  lasts: Int,
  outlook: Outlook,
  loss: Int,
}

pub Line is fields.Fields

fn line_for(display: Display) -> Line {
  Line {
    id: display.slot.id,
    product: display.slot.product,
    shelf: display.shelf.name,
    holds: display.capacity(),
    wanted: planner.trading.needed(display.slot.product),
    lasts: display.minutes_to_sell_out() else planner.trading.minutes_between_restocks(),
    outlook: display.outlook,
    loss: display.loss,
  }
}

pub view ForecastScreen() {
  live period = "{words.clock(0)} to {words.clock(planner.trading.minutes_between_restocks())}"
  live lines = planner.displays.map(line_for).sorted_by(it => (it.lasts, it.outlook == :lasts))
  live columns = [
    column("product.name", "Product"),
    column("shelf", "Shelf"),
    column("holds", "Holds"),
    column("wanted", "Wanted"),
    column("lasts", "In stock, {@period}", cell_class: "timeline-cell", has_data: false),
    column("loss", "Missed a day"),
  ]
  live table = data_table.table(@lines, it => "{it.id}", @columns)

  <section class="panel">
    <header>
      <hgroup>
        <h2>"Forecast for {planner.day.phrase}"</h2>
        <p>
          "The shelves start full, and have to last from {@period}. "
          "Sales are taken to be steady, so the same happens after each restock."
        </p>
      </hgroup>
    </header>
    <data_table.Table
      table={@table}
      label="Forecast"
      empty="Put a product on a shelf to see how long it lasts."
    >
      view cell(line, field) {
        match field {
          "product.name" => <span class="named">
            <art.Thumbnail product={line.product}/>{line.product.name}
          </span>
          "lasts" => <Timeline line={line}/>
          "loss" => if line.loss > 0 { <b class="danger">{words.loss(line.loss)}</b> } else { "–" }
          else => "{@table.cell_text(line, field)}"
        }
      }
    </data_table.Table>
    <data_table.Footer table={@table}/>
  </section>
}

view Timeline(line: Line) {
  live percent = 100 * line.lasts / max(planner.trading.minutes_between_restocks(), 1)

  <span
    class="timeline"
    class.tight={line.outlook == :tight}
    class.sold-out={line.outlook is :sells_out(_)}
  >
    <span class="track"><span class="in-stock" style.width="{@percent}%"></span></span>
    <span class="verdict">{words.outlook(line.outlook)}</span>
  </span>
}
