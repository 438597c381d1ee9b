// Brings products and whole plans in from files, and sends them out again.
import browser
import json
import widgets/dialog
import widgets/toasts
import ./planner
import ./rules/plan { Plan }
import ./rules/spreadsheet
import ./selection

// For a message that says what to mend in a file.
const time_to_read = 15s

pub fn download_products() {
  text = spreadsheet.write(planner.plan.slots.map(slot => slot.product))
  Files.download(File([text], "products.csv"))
}

pub action import_products(file: File) {
  queue if running

  text = await Files.read_text(file) else return refuse("Save the sheet as CSV in UTF-8.")
  imported = planner.change(it => spreadsheet.read_into(edit it, text)) catch problem {
    return refuse(problem.reason)
  }

  added = imported.added.with_noun("product", "products")
  summary = "Added {added}, and updated {imported.updated}."
  if imported.ignored_columns.is_empty() { return toasts.show(summary, kind: :success) }
  ignored = imported.ignored_columns.join(", ")
  toasts.show("{summary} Ignored columns: {ignored}.", kind: :warning, duration: time_to_read)
}

pub fn download_plan() {
  Files.download(File([json.encode(planner.plan)], "shelf-plan.json"))
}

pub fn download_unreadable_plan() {
  text = planner.unreadable_text() else return refuse("The saved text is no longer there.")
  Files.download(File([text], "unreadable-plan.txt"))
}

pub action open_plan(file: File) {
  queue if running

  text = await Files.read_text(file)
  opened = Plan.from_backup(text else "") else return refuse("That file isn’t a shelf plan.")
  replace_plan(opened)
}

pub action replace_plan(new_plan: Plan) {
  skip if running

  detail = "Undo can bring it back until you leave this page. To keep it, download a backup first."
  if planner.has_own_plan {
    if not await dialog.confirm(
      "Replace your plan?",
      detail: detail,
      accept: "Replace",
      is_destructive: true,
    ) {
      return
    }
  }

  planner.change(it => it = copy new_plan)
  selection.select(none)
}

fn refuse(reason: Str) {
  toasts.show("Nothing was changed. {reason}", kind: :error, duration: time_to_read)
}
