// Keeps the plan in the browser, and says when another tab has saved it.
import page { StorageArea }
import router
import storage
import ./rules/example
import ./rules/plan { Plan }

const plan_key = "shelf-plan"

// Whether the plan on show is the manager's own, and the area, if any, whose text couldn't be read.
data Status { is_own: Bool, unreadable_area: StorageArea? = none }

// `on.overtaken` runs when another tab has saved, and always before this one next saves.
pub helper saved_plan(on.overtaken) {
  // Earlier versions of the page saved in the area :local, and those plans still have to open.
  // Nothing is written there now, and what it has stands in until the first change.
  live earlier = storage.slot(plan_key, example.example_plan())

  // The area :unsent outlasts a crash.
  live present =
    storage.slot(plan_key, @earlier.value, area: :unsent, on.outside_change: on.overtaken())

  // Nothing below this has to know about `earlier`.
  live status = {
    is_own = @present.found is not none or @earlier.found is not none
    if @present.is_unreadable {
      Status { is_own, unreadable_area: :unsent }
    } else if @earlier.is_unreadable and not is_own {
      Status { is_own, unreadable_area: :local }
    } else {
      Status { is_own }
    }
  }

  // What storage held after this tab's last save, whether or not that worked.
  var last_stored: Text? = none

  // Nothing reads this, but it has to stay, since making it is what starts it listening. While its
  // own save has failed, the slot doesn't report other tabs' saves, and this does.
  live listener = storage.watch(plan_key, on.outside_change: look_for_other_saves())

  pub live plan = @present.value
  pub live has_own_plan = @status.is_own
  pub live is_unreadable = @status.unreadable_area is not none
  pub live is_unsaved = @present.has_failed

  task ask_before_leaving {
    run while @is_unsaved

    await router.ask_before_leaving("Leave without saving?")
  }

  // The saved text that `is_unreadable` is about.
  pub fn unreadable_text() -> Text? { Storage.get(try @status.unreadable_area, plan_key) }

  // Edits the newest plan. Unlike its `set`, the slot's `change` never writes over another tab's
  // work that it hasn't taken in.
  pub fn change<R: Owned, E>(make_change: pure fn(edit Plan) -> R fails E) -> R fails E {
    saving(() => @present.change(make_change))
  }

  // Saves what `find` makes of the plan on show, unless it returns false.
  pub fn restore(find: fn(edit Plan) -> Bool) {
    saving(() => {
      var restored = copy @plan
      if find(edit restored) { @present.change(it => it = copy restored) }
    })
  }

  // Every save is made inside this. It looks first, since a tab that was frozen may have missed the
  // news of another's.
  fn saving<R: Owned, E>(save: fn() -> R fails E) -> R fails E {
    look_for_other_saves()
    outcome = save()
    @last_stored = Storage.get(:unsent, plan_key)
    outcome
  }

  fn look_for_other_saves() {
    if Storage.get(:unsent, plan_key) != @last_stored { on.overtaken() }
  }
}
