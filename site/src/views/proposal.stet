// A changeover's proposal, to read, make and print. It stays open once it has been made, since
// that's when staff need the printout.
import icons { Icon }
import locale
import ../rules/changeover { Changeover, Proposal }
import ../rules/plan { Plan, Slot }
import ../rules/shelf { Shelf }
import ./offer_dialog { Decision, NoDecision, OfferDialog, Title, Totals }

const refusal = "The plan or the day has changed since this was proposed, so it can’t be made."

pub view ProposalDialog(proposal: Proposal, on.back) {
  <OfferDialog class="proposal">
    match proposal {
      :blocked(shelves) => <Blocked shelves={shelves} on.back={on.back()}/>
      :offered(found) if found.changed_shelves().is_empty() => <NoChange
        found={found}
        on.back={on.back()}
      />
      :offered(found) => <Changes found={found} on.back={on.back()}/>
    }
  </OfferDialog>
}

view Blocked(shelves: List<Shelf>, on.back) {
  <Title text="No changeover to offer"/>
  <ul class="blocked">
    for shelf in shelves {
      <li>"{shelf.name} can’t hold one row of each of its products."</li>
    }
  </ul>
  <p class="muted">
    "No way was found to move enough to other shelves. Send a product to the stockroom, or clear a "
    "“Keep here” mark, and try again."
  </p>
  <NoDecision on.back={on.back()}/>
}

view NoChange(found: Changeover, on.back) {
  <Title text="Nothing to change"/>
  <LeftOut found={found}/>
  <NoDecision on.back={on.back()}/>
}

view Changes(found: Changeover, on.back) {
  var is_made = false

  fn finish() {
    @is_made = true
    Window.focus("print-proposal")
  }

  <header>
    <Title text="Changeover"/>
    <p class="muted">
      "{found.offer.before.shop.name}, for {found.offer.day.phrase}, restocking "
      "{found.offer.before.shop.restocking.label}."
    </p>
  </header>
  <Totals offer={found.offer}/>
  <div class="listing">
    <LeftOut found={found}/>
    <p class="order muted">"Each shelf is listed from left to right."</p>
    <div class="shelves">
      for shelf in found.changed_shelves() { <ShelfList found={found} shelf={shelf}/> }
    </div>
  </div>
  <Decision
    offer={found.offer}
    label="Make these changes"
    refusal={refusal}
    is_made={@is_made}
    on.made={finish()}
    on.back={on.back()}
  >
    <button id="print-proposal" class.primary={@is_made} on.click={Window.print()}>
      <Icon name={icons.printer}/>"Print this"
    </button>
  </Decision>
}

view ShelfList(found: Changeover, shelf: Shelf) {
  live slots = found.offer.after.slots_on(shelf.id)

  <section aria-label={shelf.name}>
    <h3>{shelf.name}</h3>
    if @slots.is_empty() {
      <p>"Empty"</p>
    } else {
      <ol>
        for slot in @slots {
          was = found.offer.before.slot(slot.id) else panic("a changeover adds no product")
          <li class.changed={was != slot}>{line(slot, was, found.offer.before)}</li>
        }
      </ol>
    }
  </section>
}

fn line(slot: Slot, was: Slot, before: Plan) -> Text {
  now = "{slot.product.name}, {slot.rows.with_noun("row", "rows")}"
  if was.shelf_id != slot.shelf_id {
    return "{now}, from {before.shelf(was.shelf_id)?.name else "the stockroom"}"
  }

  if was.rows == slot.rows { now } else { "{now}, was {was.rows}" }
}

view LeftOut(found: Changeover) {
  if not found.left_out.is_empty() {
    <p class="left-out">
      "Left in the stockroom: {locale.list(found.left_out.map(it => it.product.name))}."
    </p>
  }
}
