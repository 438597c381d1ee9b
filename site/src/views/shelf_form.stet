// Adds a shelf, or changes or deletes one.
import calls
import editing { Draft }
import form_state
import widgets/toasts
import ../editor
import ../planner
import ../rules/layout
import ../rules/shelf { Shelf }
import ./form_parts { Field, FieldGroup, FormButtons, FormDialog, NameField }

// A new shelf starts with the measurements of the one that it's `like`.
pub view ShelfForm(id: Int?, like: Shelf? = none) {
  live saved = planner.plan.shelf(id)
  var draft = Draft.of(@saved).preset((edit new) => if like is some(model) {
    new.fixture.set(model.fixture)
    new.width.set(model.width)
    new.depth.set(model.depth)
    new.headroom.set(model.headroom)
  })

  fn save(entered: Shelf) {
    shelf = Shelf { ..entered, name: entered.name.trim(), fixture: entered.fixture.trim() }
    if planner.plan.shelf_named(shelf.name) is some(other) and other.id != id {
      fail calls.invalid("There’s already a shelf called {other.name}.", field: "name")
    }

    planner.change(plan => plan.save_shelf(shelf))
    editor.close()
  }

  fn update(change: calls.Edit<Shelf>) { save(form_state.typed(change)) }

  fn delete() {
    doomed = id else return
    planner.change(plan => plan.delete_shelf(doomed))
    toasts.show("Deleted the shelf. Whatever stood on it is in the stockroom.")
    editor.close()
  }

  <FormDialog title={if id is none { "New shelf" } else { "Edit shelf" }}>
    <form
      id="editor"
      edits={edit @draft}
      key={id}
      on.submit={if @saved is none { save(form) } else { update(form) }}
    >
      <Field>"Name" <input value={edit @draft.name} autocomplete="off" autofocus/></Field>
      <NameField
        label="Fixture"
        hint="Optional. The shelves of one bookcase or cabinet are drawn together."
        value={edit @draft.fixture}
        known={layout.fixtures(planner.plan).map(it => it.name)}
      />
      <FieldGroup title="Room on the shelf">
        <Field>"Width (cm)" <input inputmode="decimal" value={edit @draft.width}/></Field>
        <Field>"Headroom (cm)" <input inputmode="decimal" value={edit @draft.headroom}/></Field>
        <Field>"Depth (cm)" <input inputmode="decimal" value={edit @draft.depth}/></Field>
      </FieldGroup>
      <Field>
        "Height above the floor (cm)" <input inputmode="decimal" value={edit @draft.elevation}/>
      </Field>
      <FormButtons can_delete={@saved is not none} on.delete={delete()}/>
    </form>
  </FormDialog>
}
