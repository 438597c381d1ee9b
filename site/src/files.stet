// Brings products and whole plans in from files, and sends them out again.
import browser
import json
import widgets/toasts
import ./planner
import ./rules/plan { Plan }
import ./rules/spreadsheet/importing
import ./rules/spreadsheet/writing
import ./selection

// For a message that says what to mend in a file.
const time_to_read = 15s

// The plan that will replace the present one, if the manager agrees.
pub var replacement: Plan? = none

pub fn download_products() {
  text = writing.write(planner.plan.slots.map(slot => slot.product))
  Files.download(File([text], "products.csv"))
}

pub action import_products(file: File) {
  queue if running

  text = await Files.read_text(file) else return refuse("Save the sheet as CSV in UTF-8.")
  imported = planner.change(it => importing.read_into(edit it, text)) catch problem {
    return refuse(problem.reason)
  }

  added = imported.added.with_noun("product", "products")
  summary = "Added {added}, and updated {imported.updated}."
  if imported.ignored_columns.is_empty() { return toasts.show(summary, kind: :success) }
  ignored = imported.ignored_columns.join(", ")
  toasts.show("{summary} Ignored columns: {ignored}.", kind: :warning, duration: time_to_read)
}

pub fn download_plan() {
  Files.download(File([json.encode(planner.plan)], "shelf-plan.json"))
}

pub fn download_unreadable_plan() {
  text = planner.unreadable_text() else return refuse("The saved text is no longer there.")
  Files.download(File([text], "unreadable-plan.txt"))
}

pub action open_plan(file: File) {
  queue if running

  text = await Files.read_text(file)
  opened = Plan.from_backup(text else "") else return refuse("That file isn’t a shelf plan.")
  replace_plan(opened)
}

// Asks first, if there's any work to lose.
pub fn replace_plan(new_plan: Plan) {
  if @replacement is not none { return }
  @replacement = new_plan
  if not planner.has_own_plan { accept_replacement() }
}

pub fn accept_replacement() {
  new_plan = @replacement.take() else return
  planner.change(it => it = copy new_plan)
  selection.select(none)
}

pub fn decline_replacement() { @replacement = none }

fn refuse(reason: Str) {
  toasts.show("Nothing was changed. {reason}", kind: :error, duration: time_to_read)
}
