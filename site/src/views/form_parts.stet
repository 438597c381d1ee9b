// What the forms have in common.
import editing { Draft }
import text_search
import widgets/combobox
import widgets/dialog
import ../editor

// A stray click outside doesn't close it, since that would lose a half-filled form.
pub view FormDialog(title: Str, children: view()) {
  <dialog.AlertDialog class="form-dialog" aria-label={title} on.close={editor.close()}>
    <h2>{title}</h2>
    children()
  </dialog.AlertDialog>
}

pub view FieldGroup(title: Str, children: view()) {
  <fieldset><legend>{title}</legend><div class="field-row">children()</div></fieldset>
}

pub view FormButtons(problem: Text? = none, can_delete: Bool = false, on.delete) {
  if problem is some(message) { <p class="alert danger" role="alert">{message}</p> }
  <footer>
    if can_delete {
      <button type="button" class="ghost danger delete" on.click={on.delete()}>"Delete"</button>
    }
    <button type="button" on.click={editor.close()}>"Cancel"</button>
    <button class="primary">"Save"</button>
  </footer>
}

// A field for a name that several records share, which offers the names that are already in use.
pub view NameField(label: Str, hint: Str, edit value: Draft<Text>, known: List<Text>) {
  live typed = @value.text()
  live offered = known.filter(name => name != @typed and text_search.contains(name, @typed))

  <label>
    {label}
    <combobox.Combobox
      aria-label={label}
      text={@typed}
      options={@offered}
      on.input={@value.set(value)}
      on.pick={@value.set(value)}
    >
      view row(name) { {name} }
    </combobox.Combobox>
    <small>{hint}</small>
  </label>
}
