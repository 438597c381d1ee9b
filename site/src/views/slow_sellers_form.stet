// Asks what a product has to earn, and then lists those that earn less.
import locale
import widgets/toasts
import ../editor
import ../planner
import ../rules/plan { Slot }
import ../rules/slow_sellers { SlowSellers, Threshold }
import ./art
import ./form_parts { Field, FormDialog }
import ./offer_dialog { Decision, NoDecision, OfferDialog, Title, Totals }
import ./suggestion { Separations }

const refusal = "The plan or the day has changed since this list was made. Go back for a new one."

var last_threshold: Threshold = 5

pub view SlowSellersForm() {
  var found: SlowSellers? = none

  fn find(threshold: Threshold) {
    @last_threshold = threshold
    @found = slow_sellers.find(planner.plan, planner.day, threshold)
  }

  if @found is some(shown) {
    <ListDialog found={shown} on.back={@found = none}/>
  } else {
    <FormDialog title="Find slow sellers">
      <p class="muted">
        "This lists the shelved products that earn too little on {planner.day.phrase}, unless they’re "
        "required or marked “Keep here”. Nothing changes until you say so."
      </p>
      <form id="editor" on.submit={find(form)}>
        <Field>
          "Earning less than"
          <input
            aria-label="Earning less than"
            inputmode="decimal"
            name="threshold"
            value={@last_threshold}
          />
          <small>"What a product earns is a day’s sales times its profit."</small>
        </Field>
        <footer>
          <button type="button" on.click={editor.close()}>"Cancel"</button>
          <button class="primary">"Show the list"</button>
        </footer>
      </form>
    </FormDialog>
  }
}

view ListDialog(found: SlowSellers, on.back) {
  live threshold = locale.money(found.threshold, found.offer.before.shop.currency.code)

  <OfferDialog class="slow-sellers">
    <header>
      <Title
        text={if found.listed.is_empty() { "No slow sellers to take off" } else { "Slow sellers" }}
      />
      <p class="muted">
        "Earning less than {@threshold} on {found.offer.day.phrase}. Products that are required or marked "
        "“Keep here” are left out."
      </p>
    </header>
    if found.listed.is_empty() {
      <NoDecision on.back={on.back()}/>
    } else {
      <Products found={found} on.back={on.back()}/>
    }
  </OfferDialog>
}

view Products(found: SlowSellers, on.back) {
  fn finish() {
    count = found.listed.size.with_noun("product", "products")
    toasts.show("Sent {count} to the stockroom.", kind: :success)
    editor.close()
  }

  <Totals offer={found.offer}/>
  <div class="listing">
    <Separations sets={found.would_separate()}/>
    <ol>
      for slot in found.listed {
        <li><art.Thumbnail product={slot.product}/><span>{line(slot, found)}</span></li>
      }
    </ol>
  </div>
  <Decision
    offer={found.offer}
    label="Take these off"
    refusal={refusal}
    on.made={finish()}
    on.back={on.back()}
  />
}

fn line(slot: Slot, found: SlowSellers) -> Text {
  shelf = found.offer.before.shelf(slot.shelf_id) else panic("a slow seller is on a shelf")
  earned = slow_sellers.rounded_earnings(slot.product, found.offer.day)
  currency = found.offer.before.shop.currency
  "{slot.product.name}, from {shelf.name}, earns {locale.money(earned, currency.code)} a day"
}
