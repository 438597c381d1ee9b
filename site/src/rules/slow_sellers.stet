// Finds the shelved products that earn too little, and takes them off.
import ./checks { ProductSet }
import ./layout
import ./plan { Plan, Slot }
import ./product { Day, Money, Product }

// What a product has to earn in a day to stay off the list.
pub type Threshold = Money where 0 <= it <= 1000, "Enter 0 to 1,000."

// The products to take off, and the plan with and without them.
pub type SlowSellers {
  pub readonly before: Plan,
  pub readonly after: Plan,
  pub readonly day: Day,
  pub readonly threshold: Threshold,
  pub readonly listed: List<Slot>,
}

// In tenths of a cent, so it's exact.
fn earnings(product: Product, day: Day) -> Int {
  product.sales.on(day).units * product.profit.units
}

// What a product's line says that it earns in a day.
pub fn rounded_earnings(product: Product, day: Day) -> Money {
  Money.units(earnings(product, day)).div(10, :half_up)
}

pub fn find(plan: Plan, day: Day, threshold: Threshold) -> SlowSellers {
  // The displays are in walking order and from left to right, which the sort keeps for ties.
  listed = layout.all_displays(plan, day)
    .map(it => it.slot)
    .filter(it => not it.is_kept and not it.product.is_required)
    .filter(it => earnings(it.product, day) < 10 * threshold.units)
    .sorted_by(it => earnings(it.product, day))

  var after = plan
  for slot in listed { after.take_off_shelf(slot.id) }
  SlowSellers { before: plan, after, day, threshold, listed }
}

// The sets that are together now, and that taking these off would separate.
pub fn SlowSellers.would_separate(self) -> List<ProductSet> {
  checks.sets_divided_by(@before, @listed)
}

pub fn SlowSellers.is_for(self, plan: Plan, day: Day) -> Bool { plan == @before and day == @day }

// Returns false if the plan or the day has changed since the list was made.
pub fn SlowSellers.take_off(self, edit plan: Plan, day: Day) -> Bool {
  if not @is_for(plan, day) { return false }
  plan = @after
  true
}
