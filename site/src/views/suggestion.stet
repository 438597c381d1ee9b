// A card that offers a change to one shelf's rows, and says what would come of it.
import icons { Icon }
import widgets/toasts
import ../commands
import ../planner
import ../rules/advice
import ../rules/checks { ProductSet }
import ../rules/layout
import ../rules/share { Share }
import ../rules/shelf { Shelf }
import ./art
import ./words

pub view Suggestion(shelf: Shelf, shares: List<Share>) {
  live spare = layout.spare_width(planner.plan, shelf)
  live gain = shares.sum(share => share.gain(shelf, planner.trading))
  live separated = advice.would_separate(planner.plan, shares)

  fn follow() {
    if commands.follow_advice(shelf.id, shares, @separated) {
      toasts.show("Changed the rows on {shelf.name}.", kind: :success)
    } else {
      toasts.show("The plan has changed since that was suggested.", kind: :warning)
    }
  }

  <li class="suggestion" class.urgent={@spare < 0}>
    <h3>
      if @spare < 0 {
        "{shelf.name} is {words.spare(@spare)}"
      } else {
        "{shelf.name} could earn more"
      }
    </h3>
    for share in shares.filter(it => it.is_change()).sorted_by(it => it.rows > it.slot.rows)
        key share.slot.id {
      <Step share={share} shelf={shelf}/>
    }
    <Separations sets={@separated}/>
    <footer>
      <b>{worth(@gain)}</b>
      <button
        class="small"
        class.primary={@spare < 0}
        aria-label="Make this change on {shelf.name}"
        on.click={follow()}
      >
        "Make this change"
      </button>
    </footer>
  </li>
}

pub view Separations(sets: List<ProductSet>) {
  for set in sets {
    <p class="separates"><Icon name={icons.unlink}/>"Separates {set.name}"</p>
  }
}

fn worth(gain: Int) -> Text {
  if gain == 0 { return "Costs no profit" }
  if gain > 0 { return "Gains {words.loss(gain)} a day" }
  "Earns {words.loss(-gain)} a day less than if every row fitted"
}

view Step(share: Share, shelf: Shelf) {
  <div class="step">
    <art.Thumbnail product={share.slot.product}/>
    <div><p>{instruction(share)}</p><small class="muted">{consequence(share, shelf)}</small></div>
  </div>
}

fn instruction(share: Share) -> Text {
  name = share.slot.product.name
  if share.rows == 0 { return "Take off {name}" }
  rows = (share.rows - share.slot.rows).abs().with_noun("row", "rows")
  if share.rows < share.slot.rows { "Give up {rows} of {name}" } else { "Add {rows} of {name}" }
}

fn consequence(share: Share, shelf: Shelf) -> Text {
  if share.rows == 0 { return "It goes back to the stockroom" }
  capacity = share.capacity(shelf)
  "Holds {capacity} · {words.outlook(planner.trading.outlook(share.slot.product, capacity))}"
}
