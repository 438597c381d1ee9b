// Changes what's true of the whole shop.
import calls
import editing { Draft }
import form_state
import ../editor
import ../planner
import ../rules/plan { Currency, Shop }
import ./form_parts { Field, FormButtons, FormDialog }

pub view ShopForm() {
  var draft = Draft.of(planner.plan.shop)

  fn save(change: calls.Edit<Shop>) {
    shop = form_state.typed(change)
    planner.change(it => it.shop = copy shop)
    editor.close()
  }

  <FormDialog title="Shop settings">
    <form id="editor" edits={edit @draft} key="shop" on.submit={save(form)}>
      <Field>"Shop’s name" <input value={edit @draft.name} autocomplete="off"/></Field>
      <div class="field-row">
        <Field>"Opens" <input type="time" value={edit @draft.hours.opens}/></Field>
        <Field>"Closes" <input type="time" value={edit @draft.hours.closes}/></Field>
        <Field>
          "Currency"
          <select value={edit @draft.currency}>
            for currency in Currency.all { <option value={currency.name}>{currency.label}</option> }
          </select>
        </Field>
      </div>
      <Field>
        "Toddlers’ reach (cm)"
        <input
          aria-label="Toddlers’ reach (cm)"
          inputmode="decimal"
          value={edit @draft.toddler_reach}
        />
        <small>
          "A breakable is flagged on any shelf up to this height. Raise it if there’s anything to climb on."
        </small>
      </Field>
      <FormButtons/>
    </form>
  </FormDialog>
}
