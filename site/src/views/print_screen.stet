// Shows a printout as it will look on paper, and prints it.
import icons { Icon }
import locale
import ../planner
import ../rules/layout
import ./restocking_list { RestockingList }
import ./strips { Strips }

table Printout | label: Str {
  strips       | "Shelf strips"
  restocking   | "Restocking list"
}

var printout = Printout.strips

pub view PrintScreen() {
  live too_full = layout.too_full(planner.plan).map(shelf => shelf.name)

  <div class="print-screen">
    <div class="row controls">
      <div class="segmented" role="group" aria-label="What to print">
        for choice in Printout.all {
          <button aria-pressed={choice == @printout} on.click={@printout = choice}>
            {choice.label}
          </button>
        }
      </div>
      <button class="primary end" disabled={planner.displays.is_empty()} on.click={Window.print()}>
        <Icon name={icons.printer}/>"Print this"
      </button>
    </div>
    <article class="paper light">
      <header><h2>{@printout.label}</h2><span>{planner.plan.shop.name}</span></header>
      if not @too_full.is_empty() {
        <p class="alert warning">
          "There’s too much on {locale.list(@too_full)}. Only the rows that fit are counted here."
        </p>
      }
      if planner.displays.is_empty() {
        <p>"There’s nothing to print until a product is on a shelf."</p>
      } else {
        match @printout {
          :strips => <Strips/>
          :restocking => <RestockingList/>
        }
      }
    </article>
  </div>
}
