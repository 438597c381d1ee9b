// Brings products in from files, and sends them out again.
import browser
import widgets/toasts
import ./planner
import ./rules/spreadsheet

pub fn download_products() {
  text = spreadsheet.write(planner.plan.slots.map(slot => slot.product))
  Files.download(File([text], "products.csv"))
}

pub action import_products(file: File) {
  queue if running

  text = await Files.read_text(file) else return refuse("Save the sheet as CSV in UTF-8.")
  imported = planner.change(it => spreadsheet.read_into(edit it, text)) catch problem {
    return refuse(problem.reason)
  }

  added = imported.added.with_noun("product", "products")
  toasts.show("Added {added}, and updated {imported.updated}.", kind: :success)
}

fn refuse(reason: Str) {
  toasts.show("Nothing was changed. {reason}", kind: :error, duration: 15s)
}
