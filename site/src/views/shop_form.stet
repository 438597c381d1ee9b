// Changes what's true of the whole shop.
import calls
import editing { Draft }
import form_state
import ../editor
import ../planner
import ../rules/plan { Currency, Shop }
import ./form_parts { FormButtons, FormDialog }

pub view ShopForm() {
  var draft = Draft.of(planner.plan.shop)

  fn save(change: calls.Edit<Shop>) {
    shop = form_state.typed(change)
    planner.change(it => it.shop = copy shop)
    editor.close()
  }

  <FormDialog title="Shop settings">
    <form id="editor" edits={edit @draft} key="shop" on.submit={save(form)}>
      <label>"Shop’s name" <input value={edit @draft.name} autocomplete="off"/></label>
      <div class="field-row">
        <label>"Opens" <input type="time" value={edit @draft.hours.opens}/></label>
        <label>"Closes" <input type="time" value={edit @draft.hours.closes}/></label>
        <label>
          "Currency"
          <select value={edit @draft.currency}>
            for currency in Currency.all { <option value={currency.name}>{currency.label}</option> }
          </select>
        </label>
      </div>
      <label>
        "Toddlers’ reach (cm)"
        <input
          aria-label="Toddlers’ reach (cm)"
          inputmode="decimal"
          value={edit @draft.toddler_reach}
        />
        <small>
          "A breakable is flagged on any shelf up to this height. Raise it if there’s anything to climb on."
        </small>
      </label>
      <FormButtons/>
    </form>
  </FormDialog>
}
