// Asks what a changeover should bring in, and then shows what's proposed.
import icons { Icon }
import worker
import widgets/combobox
import widgets/toasts
import ../editor
import ../planner
import ../rules/changeover { Proposal }
import ../rules/names { is_found_by }
import ../rules/placings { MoveCost }
import ../rules/plan { Slot }
import ./art
import ./form_parts { Field, FormDialog }
import ./inspector { Badges }
import ./proposal { ProposalDialog }

var last_move_cost: MoveCost = 5

fn ids(slots: [Slot]) -> List<Int> { slots.map(slot => slot.id) }

fn required_ids() -> List<Int> {
  ids(planner.plan.slots_on(none).filter(it => it.product.is_required))
}

pub view ChangeoverForm() {
  var ticked = required_ids()
  var proposal: Proposal? = none

  action propose(move_cost: MoveCost) {
    skip if running

    (plan, day, chosen) = (copy planner.plan, copy planner.day, copy @ticked)
    @last_move_cost = move_cost
    @proposal = await worker.run(() => changeover.propose(plan, day, chosen, move_cost))
    if @proposal is none {
      toasts.show("The planner couldn’t be loaded. Try again.", kind: :error)
    }
  }

  if @proposal is some(shown) {
    <ProposalDialog proposal={shown} on.back={@proposal = none}/>
  } else {
    <FormDialog title="Plan a changeover" has_other_work={@ticked != required_ids()}>
      <p class="muted">
        "This proposes shelves and rows for the whole shop, for {planner.day.phrase}, restocking "
        "{planner.plan.shop.restocking.label}. Nothing changes until you say so."
      </p>
      <fieldset disabled={propose.running} inert={propose.running}>
        <Picker ticked={edit @ticked}/>
      </fieldset>
      <form id="editor" on.submit={propose(form)}>
        <Field>
          "Cost of moving a product"
          <input
            aria-label="Cost of moving a product"
            inputmode="decimal"
            name="move_cost"
            value={@last_move_cost}
          />
          <small>
            "Moving a product to another shelf only pays if it earns more than this a day."
          </small>
        </Field>
        <footer>
          <button type="button" on.click={editor.close()}>"Cancel"</button>
          <button class="primary" aria-busy={propose.running}>"Propose changes"</button>
        </footer>
      </form>
    </FormDialog>
  }
}

view Picker(edit ticked: List<Int>) {
  var search = ""
  live waiting = planner.plan.slots_on(none)
  live checked = placings.ticked_slots(planner.plan, @ticked)
  live matches = @waiting.filter(it => {
    is_found_by(it.product.name, @search) or is_found_by(it.product.set_name, @search)
  })

  fn toggle(slot: Slot) {
    with_its_set = ids(placings.ticked_slots(planner.plan, [slot.id]))
    others = @ticked.filter(id => not with_its_set.has(id))
    @ticked = if others.size < @ticked.size { others } else { others + with_its_set }
  }

  if @waiting.is_empty() {
    <p>"The stockroom is empty, so it can only rearrange what’s on the shelves."</p>
  } else {
    <div class="picker">
      <header class="row">
        <label for="search-stockroom">"Products to bring in"</label>
        <small class="muted end" role="status">"{@checked.size} of {@waiting.size} ticked"</small>
      </header>
      <combobox.Combobox
        id="search-stockroom"
        placeholder="Search the stockroom"
        popup_label="Stockroom products"
        mode={:always_open}
        text={@search}
        options={@matches}
        checked={@checked}
        on.input={@search = value}
        on.pick={toggle(value)}
      >
        view row(slot) {
          <span class="tick"><Icon name={icons.check}/></span>
          <art.Thumbnail product={slot.product}/>
          <b>{slot.product.name}</b>
          <Badges product={slot.product}/>
        }
      </combobox.Combobox>
    </div>
  }
}
