// The plan and the day that every screen shows, and Undo. Other files can only change the plan
// through `change`, so every change is saved and can be undone.
import storage
import extra/undo { History }
import ./plan_storage
import ./rules/checks
import ./rules/layout
import ./rules/plan { Plan }
import ./rules/product { Day }

pub const max_undo_steps = 200

var history = History<Plan>.new(max_steps: max_undo_steps)

// Undo ends when another tab saves, since it would erase that tab's work.
live saved = plan_storage.saved_plan(on.overtaken: @history.clear())

// The day is a way of looking at the plan, so it's saved apart, and Undo leaves it alone.
live saved_day = storage.slot("shelf-day", Day.weekend)

pub live plan = @saved.plan
pub live day = @saved_day.value
pub live has_own_plan = @saved.has_own_plan
pub live is_unreadable = @saved.is_unreadable
pub live is_unsaved = @saved.is_unsaved
pub live can_undo = @history.can_undo()
pub live can_redo = @history.can_redo()

pub live trading = @plan.trading(@day)
pub live displays = layout.all_displays(@plan, @day)
pub live separated_sets = checks.separated_sets(@plan)

pub fn unreadable_text() -> Text? { @saved.unreadable_text() }

pub fn choose_day(chosen: Day) { @saved_day.set(chosen) }

// Makes a change as one step for Undo, and returns the closure's result.
pub fn change<R: Owned, E>(make_change: pure fn(edit Plan) -> R fails E) -> ignorable R fails E {
  (before, outcome) = @saved.change(newest => {
    was = copy newest
    (was, make_change(edit newest))
  })

  if before != @plan { @history.record(before) }
  outcome
}

pub fn undo() { @saved.restore(it => @history.undo(edit it)) }

pub fn redo() { @saved.restore(it => @history.redo(edit it)) }
