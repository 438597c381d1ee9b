// The parts of a dialog that shows an offer, for a changeover's proposal and the slow sellers. An
// offer is drawn from the plans that it holds, so it never changes while it's being read.
import locale
import widgets/dialog
import widgets/toasts
import ../commands
import ../editor
import ../planner
import ../rules/layout
import ../rules/offer { Offer }
import ../rules/plan { Currency }
import ../rules/product { Money }

// It's named by the Title among its children. One of the class "listing" scrolls if it's long.
pub view OfferDialog(children: view(), ...dialog) {
  <dialog.AlertDialog class="offer" aria-labelledby="offer-title" on.close={editor.close()} ...>
    children()
  </dialog.AlertDialog>
}

pub view Title(text: Str) {
  <h2 id="offer-title" tabindex="-1" autofocus>{text}</h2>
}

pub view Totals(offer: Offer) {
  <dl class="profits">
    <Total
      label="Profit missed a day"
      before={layout.profit_missed(offer.before, offer.day)}
      after={layout.profit_missed(offer.after, offer.day)}
      currency={offer.before.shop.currency}
    />
    <Total
      label="Profit off sale a day"
      before={layout.profit_off_sale(offer.before, offer.day)}
      after={layout.profit_off_sale(offer.after, offer.day)}
      currency={offer.before.shop.currency}
    />
  </dl>
}

view Total(label: Str, before: Money, after: Money, currency: Currency) {
  <div>
    <dt>{label}</dt>
    <dd>
      "{locale.money(before, currency.code)} before, "
      <b>{locale.money(after, currency.code)}</b>" after"
    </dd>
  </div>
}

// The footer that makes an offer, or gives the `refusal` while it's out of date. A dialog that
// stays open afterward says so by `is_made`, and the children are any further buttons.
pub view Decision(
  offer: Offer,
  label: Str,
  refusal: Str,
  is_made: Bool = false,
  children: view(),
  on.made,
  on.back,
) {
  live is_stale = not is_made and not offer.is_for(planner.plan, planner.day)

  // It may still be refused here, if this tab missed another's save.
  fn make() {
    if commands.make(offer) { on.made() } else { toasts.show(refusal, kind: :warning) }
  }

  <footer>
    if is_made {
      <p class="alert success" role="status">"These changes have been made."</p>
    }
    if @is_stale { <p class="alert warning" role="alert">{refusal}</p> }
    <Exits can_go_back={not is_made} on.back={on.back()}/>
    children()
    if not is_made {
      <button class="primary" disabled={@is_stale} on.click={make()}>{label}</button>
    }
  </footer>
}

// The footer for when there's nothing to offer.
pub view NoDecision(on.back) {
  <footer><Exits on.back={on.back()}/></footer>
}

view Exits(can_go_back: Bool = true, on.back) {
  if can_go_back {
    <button class="ghost back" on.click={on.back()}>"Back"</button>
  }
  <button on.click={editor.close()}>"Close"</button>
}
