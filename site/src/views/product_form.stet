// Adds a product, or changes or deletes one.
import calls
import editing { Draft }
import form_state
import widgets/toasts
import ../commands
import ../editor
import ../planner
import ../rules/checks
import ../rules/product { Color, Product, Shape }
import ../selection
import ./art
import ./form_parts { Field, FieldGroup, FormButtons, FormDialog }

pub view ProductForm(id: Int?) {
  live saved = planner.plan.slot(id)?.product
  var draft = Draft.of(@saved)

  fn save(entered: Product) {
    product = Product { ..entered, name: entered.name.trim(), set_name: entered.set_name.trim() }

    // A plan may have two spellings of one name, and both products can still be edited.
    is_new_name = product.name != @saved?.name
    if is_new_name and planner.plan.slot_named(product.name) is some(other) and other.id != id {
      fail calls.invalid("There’s already a product called {other.product.name}.", field: "name")
    }

    selection.select(commands.save_product(id, product))
    editor.close()
  }

  // Taking an Edit makes the form ask first, if another tab has changed this product meanwhile.
  fn update(change: calls.Edit<Product>) { save(form_state.typed(change)) }

  fn delete() {
    doomed = id else return
    planner.change(plan => plan.delete_product(doomed))
    toasts.show("Deleted the product. Undo brings it back.")
    editor.close()
  }

  <FormDialog title={if id is none { "New product" } else { "Edit product" }}>
    <form
      id="editor"
      edits={edit @draft}
      key={id}
      on.submit={if @saved is none { save(form) } else { update(form) }}
    >
      <div class="field-row">
        <Field>"Name" <input value={edit @draft.name} autocomplete="off" autofocus/></Field>
        <Field>"Profit on each" <input inputmode="decimal" value={edit @draft.profit}/></Field>
      </div>
      <FieldGroup title="Size of one, facing the customer">
        <Field>"Width (cm)" <input inputmode="decimal" value={edit @draft.width}/></Field>
        <Field>"Height (cm)" <input inputmode="decimal" value={edit @draft.height}/></Field>
        <Field>"Depth (cm)" <input inputmode="decimal" value={edit @draft.depth}/></Field>
      </FieldGroup>
      <FieldGroup title="Units sold in a day">
        <Field>"Weekday" <input inputmode="decimal" value={edit @draft.sales.weekday}/></Field>
        <Field>"Weekend" <input inputmode="decimal" value={edit @draft.sales.weekend}/></Field>
        <Field>
          "School holiday" <input inputmode="decimal" value={edit @draft.sales.holiday}/>
        </Field>
        <Field>
          "Exhibition opening" <input inputmode="decimal" value={edit @draft.sales.opening}/>
        </Field>
      </FieldGroup>
      <FieldGroup title="On the shelf">
        <Field><input type="checkbox" checked={edit @draft.is_stackable}/>"Stackable"</Field>
        <Field><input type="checkbox" checked={edit @draft.is_breakable}/>"Breakable"</Field>
        <Field><input type="checkbox" checked={edit @draft.is_required}/>"Required"</Field>
        <small class="hint muted">"No suggestion takes a required product’s last row."</small>
      </FieldGroup>
      <form_parts.NameField
        label="Set"
        hint="Optional. Products of one set should stand side by side."
        value={edit @draft.set_name}
        known={checks.sets(planner.plan).map(set => set.name)}
      />
      <PicturePicker shape={edit @draft.shape} color={edit @draft.color}/>
      <FormButtons can_delete={@saved is not none} on.delete={delete()}/>
    </form>
  </FormDialog>
}

view PicturePicker(edit shape: Draft<Shape>, edit color: Draft<Color>) {
  <FieldGroup title="Picture">
    <div class="choices" role="radiogroup" aria-label="Shape">
      for choice in Shape.all {
        <label class="choice">
          <input
            type="radio"
            name="shape"
            aria-label={choice.name}
            value={choice.name}
            checked={edit @shape}
          />
          <art.Sample shape={choice} color={@color.value() else :blue}/>
        </label>
      }
    </div>
    <div class="choices" role="radiogroup" aria-label="Color">
      for choice in Color.all {
        <label class="choice">
          <input
            type="radio"
            name="color"
            aria-label={choice.name}
            value={choice.name}
            checked={edit @color}
          />
          <art.Swatch color={choice}/>
        </label>
      }
    </div>
  </FieldGroup>
}
