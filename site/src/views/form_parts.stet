// What the forms have in common.
import editing { Draft }
import form_state
import router
import widgets/combobox
import widgets/dialog
import ../editor
import ../rules/names { is_found_by }

// A half-filled form isn't lost to a stray click outside, to Escape or to a reload. The form inside
// has to have the id "editor". `has_other_work` is for what's entered outside its fields.
pub view FormDialog(title: Str, has_other_work: Bool = false, children: view()) {
  live is_begun = has_other_work or form_state.is_dirty("editor")

  task ask_before_leaving {
    run while @is_begun

    await router.ask_before_leaving("Leave without saving?")
  }

  action dismiss() {
    skip if running

    may_close = not @is_begun
      or await dialog.confirm(
        "Discard what you’ve entered?",
        accept: "Discard",
        decline: "Keep editing",
        is_destructive: true,
      )

    if may_close { editor.close() }
  }

  <dialog.AlertDialog class="form-dialog" aria-label={title} on.close={dismiss()}>
    <h2>{title}</h2>
    children()
  </dialog.AlertDialog>
}

// A field's message is drawn after its label. This box keeps the two in one cell of a row.
pub view Field(children: view()) {
  <div class="field"><label>children()</label></div>
}

pub view FieldGroup(title: Str, children: view()) {
  <fieldset><legend>{title}</legend><div class="field-row">children()</div></fieldset>
}

pub view FormButtons(can_delete: Bool = false, on.delete) {
  <footer>
    if can_delete {
      <button type="button" class="ghost danger delete" on.click={on.delete()}>"Delete"</button>
    }
    <button type="button" on.click={editor.close()}>"Cancel"</button>
    <button class="primary">"Save"</button>
  </footer>
}

// A field for a name that several records share, which offers the names that are already in use.
pub view NameField(label: Str, hint: Str, edit value: Draft<Text>, known: List<Text>) {
  live typed = @value.text()
  live offered = known.filter(name => name != @typed and is_found_by(name, @typed))

  <Field>
    {label}
    <combobox.Combobox
      aria-label={label}
      form-part={edit @value}
      text={@typed}
      options={@offered}
      on.input={@value.set(value)}
      on.pick={@value.set(value)}
    >
      view row(name) { {name} }
    </combobox.Combobox>
    <small>{hint}</small>
  </Field>
}
