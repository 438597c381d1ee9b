// Every product's details, in a table to search and sort.
import fields
import icons { Icon }
import locale
import uploads
import extra/data_table { column }
import ../editor
import ../files
import ../planner
import ../rules/product { Day, Product }
import ../selection
import ./art
import ./inspector { Badges }
import ./words

pub data Listing { id: Int, product: Product, place: Text }
pub Listing is fields.Fields

fn sales_field(day: Day) -> Text { "product.sales.{day.name}" }

fn columns() -> List<data_table.Column> {
  var all: List<data_table.Column> = [
    column("product.name", "Product", also_shows: ["product.set_name"]),
    column("place", "Place", filter: true),
    column("size", "Width × height × depth", has_data: false),
    column("product.profit", "Profit"),
  ]
  for day in Day.all { all.push(column(sales_field(day), day.label)) }
  all.push(column("marks", "Marked", has_data: false))
  all
}

pub view ProductsScreen() {
  live listings = planner.plan.slots.map(slot => Listing {
    id: slot.id,
    product: slot.product,
    place: planner.plan.shelf(slot.shelf_id)?.name else "Stockroom",
  })

  live table = data_table.table(@listings, it => "{it.id}", columns(), default_sort: "product.name")

  <section class="panel">
    <header>
      <hgroup>
        <h2>"Products"</h2>
        <p>
          "Sales are in units a day. For many products at once, download the sheet, fill it in and import it."
        </p>
      </hgroup>
      <Buttons/>
    </header>
    <data_table.DataTable table={@table} label="Products" empty="There are no products yet.">
      view cell(listing, field) { <Cell listing={listing} field={field}/> }
    </data_table.DataTable>
  </section>
}

view Buttons() {
  <div class="row">
    <button class="ghost" on.click={files.download_products()}>
      <Icon name={icons.download}/>"Download CSV"
    </button>
    <uploads.FileButton
      class="ghost"
      accept=".csv,text/csv"
      multiple={false}
      on.files={for file in value { files.import_products(file) }}
    >
      <Icon name={icons.upload}/>"Import CSV"
    </uploads.FileButton>
    <button class="primary" on.click={editor.open(:new_product)}>
      <Icon name={icons.plus}/>"New product"
    </button>
  </div>
}

view Cell(listing: Listing, field: Str) {
  match field {
    "product.name" => <button
      class="link named"
      aria-label="Edit {listing.product.name}"
      on.click={editor.open(:product(listing.id))}
    >
      <art.Thumbnail product={listing.product}/>
      {listing.product.name}
    </button>
    "place" => <button
      class="link"
      aria-label="Show {listing.product.name} in {listing.place}"
      on.click={selection.show(listing.id)}
    >
      {listing.place}
    </button>
    "size" => "{words.size(listing.product)}"
    "product.profit" => "{words.money(listing.product.profit)}"
    "marks" => <Badges product={listing.product}/>
    else => if Day.all.first_where(day => sales_field(day) == field) is some(day) {
      "{locale.number(listing.product.sales.on(day))}"
    }
  }
}
