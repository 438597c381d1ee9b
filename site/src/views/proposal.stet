// A changeover's proposal, to read, make and print. It's drawn from the plans that it holds, so it
// says the same after it has been made.
import icons { Icon }
import locale
import widgets/dialog
import widgets/toasts
import ../editor
import ../planner
import ../rules/changeover { Changeover, Proposal }
import ../rules/layout
import ../rules/plan { Currency, Plan, Slot }
import ../rules/product { Day, Money }
import ../rules/shelf { Shelf }

pub view ProposalDialog(proposal: Proposal, on.back) {
  <dialog.AlertDialog class="proposal" aria-labelledby="proposal-title" on.close={editor.close()}>
    match proposal {
      :blocked(shelves) => <Blocked shelves={shelves} on.back={on.back()}/>
      :offered(found) if found.changed_shelves().is_empty() => <NoChange
        found={found}
        on.back={on.back()}
      />
      :offered(found) => <Offer found={found} on.back={on.back()}/>
    }
  </dialog.AlertDialog>
}

pub view Title(text: Str) {
  <h2 id="proposal-title" tabindex="-1" autofocus>{text}</h2>
}

view Blocked(shelves: List<Shelf>, on.back) {
  <Title text="No changeover to offer"/>
  <ul class="blocked">
    for shelf in shelves {
      <li>"{shelf.name} can’t hold one row of each of its products."</li>
    }
  </ul>
  <p class="muted">
    "No way was found to move enough to other shelves. Send a product to the stockroom, or clear a "
    "“Keep here” mark, and try again."
  </p>
  <footer><Exits on.back={on.back()}/></footer>
}

view NoChange(found: Changeover, on.back) {
  <Title text="Nothing to change"/>
  <LeftOut found={found}/>
  <footer><Exits on.back={on.back()}/></footer>
}

pub view Exits(can_go_back: Bool = true, on.back) {
  if can_go_back {
    <button class="ghost back" on.click={on.back()}>"Back"</button>
  }
  <button on.click={editor.close()}>"Close"</button>
}

view Offer(found: Changeover, on.back) {
  var is_made = false
  live is_stale = not @is_made and not found.offer.is_for(planner.plan, planner.day)

  fn make() {
    @is_made = planner.make(found.offer)
    if @is_made { Window.focus("print-proposal") } else { toasts.show(refusal, kind: :warning) }
  }

  <header>
    <Title text="Changeover"/>
    <p class="muted">
      "{found.offer.before.shop.name}, for {found.offer.day.phrase}, restocking "
      "{found.offer.before.shop.restocking.label}."
    </p>
  </header>
  <Totals before={found.offer.before} after={found.offer.after} day={found.offer.day}/>
  <div class="listing">
    <LeftOut found={found}/>
    <p class="order muted">"Each shelf is listed from left to right."</p>
    <div class="shelves">
      for shelf in found.changed_shelves() { <ShelfList found={found} shelf={shelf}/> }
    </div>
  </div>
  <footer>
    if @is_made {
      <p class="alert success" role="status">"These changes have been made."</p>
    }
    if @is_stale { <p class="alert warning" role="alert">{refusal}</p> }
    <Exits can_go_back={not @is_made} on.back={on.back()}/>
    <button id="print-proposal" class.primary={@is_made} on.click={Window.print()}>
      <Icon name={icons.printer}/>"Print this"
    </button>
    if not @is_made {
      <button class="primary" disabled={@is_stale} on.click={make()}>"Make these changes"</button>
    }
  </footer>
}

const refusal = "The plan or the day has changed since this was proposed, so it can’t be made."

pub view Totals(before: Plan, after: Plan, day: Day) {
  <dl class="profits">
    <Total
      label="Profit missed a day"
      before={layout.profit_missed(before, day)}
      after={layout.profit_missed(after, day)}
      currency={before.shop.currency}
    />
    <Total
      label="Profit off sale a day"
      before={layout.profit_off_sale(before, day)}
      after={layout.profit_off_sale(after, day)}
      currency={before.shop.currency}
    />
  </dl>
}

view Total(label: Str, before: Money, after: Money, currency: Currency) {
  <div>
    <dt>{label}</dt>
    <dd>
      "{locale.money(before, currency.code)} before, "
      <b>{locale.money(after, currency.code)}</b>" after"
    </dd>
  </div>
}

view ShelfList(found: Changeover, shelf: Shelf) {
  live slots = found.offer.after.slots_on(shelf.id)

  <section aria-label={shelf.name}>
    <h3>{shelf.name}</h3>
    if @slots.is_empty() {
      <p>"Empty"</p>
    } else {
      <ol>
        for slot in @slots {
          was = found.offer.before.slot(slot.id) else panic("a changeover adds no product")
          <li class.changed={was != slot}>{line(slot, was, found.offer.before)}</li>
        }
      </ol>
    }
  </section>
}

fn line(slot: Slot, was: Slot, before: Plan) -> Text {
  now = "{slot.product.name}, {slot.rows.with_noun("row", "rows")}"
  if was.shelf_id != slot.shelf_id {
    return "{now}, from {before.shelf(was.shelf_id)?.name else "the stockroom"}"
  }

  if was.rows == slot.rows { now } else { "{now}, was {was.rows}" }
}

view LeftOut(found: Changeover) {
  if not found.left_out.is_empty() {
    <p class="left-out">
      "Left in the stockroom: {locale.list(found.left_out.map(it => it.product.name))}."
    </p>
  }
}
