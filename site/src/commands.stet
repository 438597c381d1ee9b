// What the screens ask of the plan. Each command is one step for Undo.
import ./planner
import ./rules/advice
import ./rules/checks { ProductSet }
import ./rules/offer { Offer }
import ./rules/product { Product }
import ./rules/share { Share }
import ./rules/shelf { Rows }

pub fn save_product(id: Int?, product: Product) -> Int {
  planner.change(it => it.save_product(id, product))
}

pub fn move(id: Int, shelf_id: Int?, before: Int? = none) {
  planner.change(it => it.move(id, shelf_id, before: before))
}

pub fn set_kept(id: Int, is_kept: Bool) { planner.change(it => it.set_kept(id, is_kept)) }

// Does nothing if that would leave no rows, or too many.
pub fn add_rows(id: Int, count: Int) {
  planner.change(it => {
    rows = it.slot(id)?.rows else return
    it.set_rows(id, Rows.of(rows + count) else return)
  })
}

// Returns false if the card is out of date, in its rows or in the sets that it says it separates.
pub fn follow_advice(shelf_id: Int, shares: [Share], separated: [ProductSet]) -> Bool {
  chosen_day = copy planner.day
  planner.change(it => {
    advice.would_separate(it, shares) == separated
      and advice.follow(edit it, shelf_id, chosen_day, shares)
  })
}

// Returns false if the plan or the day has changed since it was worked out.
pub fn make(offer: Offer) -> Bool {
  chosen_day = copy planner.day
  planner.change(it => offer.make(edit it, chosen_day))
}
