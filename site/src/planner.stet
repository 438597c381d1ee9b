// The plan, which is saved in the browser. Other files change it only through `change`, so every
// change is saved and can be undone.
import router
import storage
import extra/undo { History }
import ./rules/checks
import ./rules/example
import ./rules/layout
import ./rules/plan { Plan }
import ./rules/product { Day }

const plan_key = "shelf-plan"
pub const max_undo_steps = 200

var history = History<Plan>.new(max_steps: max_undo_steps)

// What storage held after this tab's last change, whether or not that could be saved.
var last_stored: Text? = none

// Earlier versions of the page saved the plan here. It stands in until the next change.
live earlier_plan = storage.slot(plan_key, example.example_plan())

// The area :unsent outlasts a crash. Undo is forgotten when another tab saves, since it would erase
// that tab's work.
live saved_plan =
  storage.slot(plan_key, @earlier_plan.value, area: :unsent, on.outside_change: @history.clear())

// While its own save has failed, the slot doesn't report other tabs' saves.
live other_tabs = storage.watch(plan_key, on.outside_change: end_undo_if_overtaken())

// The day is a way of looking at the plan, so it's saved apart, and Undo leaves it alone.
live saved_day = storage.slot("shelf-day", Day.weekend)

pub live plan = @saved_plan.value
pub live day = @saved_day.value
pub live has_own_plan = @saved_plan.found is not none or @earlier_plan.found is not none

pub live is_unreadable =
  @saved_plan.is_unreadable or (@earlier_plan.is_unreadable and not @has_own_plan)

pub live is_unsaved = @saved_plan.has_failed
pub live can_undo = @history.can_undo()
pub live can_redo = @history.can_redo()

pub live trading = @plan.trading(@day)
pub live displays = layout.all_displays(@plan, @day)
pub live separated_sets = checks.separated_sets(@plan)

task ask_before_leaving {
  run while @is_unsaved

  await router.ask_before_leaving("Leave without saving?")
}

// The saved text that `is_unreadable` is about.
pub fn unreadable_text() -> Text? {
  Storage.get(if @saved_plan.is_unreadable { :unsent } else { :local }, plan_key)
}

pub fn choose_day(chosen: Day) { @saved_day.set(chosen) }

// This looks in storage, since a tab that was frozen may have missed the news.
fn end_undo_if_overtaken() {
  if Storage.get(:unsent, plan_key) != @last_stored { @history.clear() }
}

// Every save of the plan is made here. Unlike `set`, the slot's `change` never writes over another
// tab's work that it hasn't taken in.
fn save<R: Owned, E>(make_change: pure fn(edit Plan) -> R fails E) -> R fails E {
  outcome = @saved_plan.change(make_change)
  @last_stored = Storage.get(:unsent, plan_key)
  outcome
}

// Makes a change as one step for Undo, and returns the closure's result.
pub fn change<R: Owned, E>(make_change: pure fn(edit Plan) -> R fails E) -> ignorable R fails E {
  end_undo_if_overtaken()
  (before, outcome) = save(newest => {
    was = copy newest
    (was, make_change(edit newest))
  })

  if before != @plan { @history.record(before) }
  outcome
}

pub fn undo() {
  end_undo_if_overtaken()
  var restored = copy @plan
  if @history.undo(edit restored) { save(it => it = copy restored) }
}

pub fn redo() {
  end_undo_if_overtaken()
  var restored = copy @plan
  if @history.redo(edit restored) { save(it => it = copy restored) }
}
