// Proposes shelves and rows for the whole shop, and makes that change.
import ./advice
import ./layout
import ./placings { MoveCost }
import ./plan { Plan, Slot }
import ./product { Day }
import ./search
import ./shelf { Shelf }

// A change from one plan to another. All that's listed is read from the two plans, so it can't
// differ from what's made.
pub type Changeover {
  pub readonly before: Plan,
  pub readonly after: Plan,
  pub readonly day: Day,
  // The ticked products that stay in the stockroom.
  pub readonly left_out: List<Slot>,
}

// One that's `blocked` has the shelves that can't now hold one row of each of their products.
pub type Proposal = offered(Changeover) | blocked(List<Shelf>)

pub fn propose(plan: Plan, day: Day, ticked: [Int], move_cost: MoveCost) -> Proposal {
  var after = rearranged(plan, day, ticked, move_cost)
  if not overhanging(after).is_empty() { return :blocked(overhanging(plan)) }
  for shelf in plan.shelves { advice.refit(edit after, shelf, day) }

  left_out = placings.ticked_slots(plan, ticked).filter(it => after.slot(it.id)?.shelf_id is none)
  :offered(Changeover { before: plan, after, day, left_out })
}

fn overhanging(plan: Plan) -> List<Shelf> {
  layout.walking_order(plan).filter(shelf => {
    plan.slots_on(shelf.id).sum(it => it.product.width.units) > shelf.width.units
  })
}

// The plan with each product where the search puts it, before the rows are chosen.
fn rearranged(plan: Plan, day: Day, ticked: [Int], move_cost: MoveCost) -> Plan {
  shelves = layout.walking_order(plan)
  pieces = placings.pieces(plan, plan.trading(day), ticked, move_cost)
  var moved = plan
  for i, chosen in search.choose(pieces, shelves.map(it => it.width.units)) {
    placing = pieces[i].placings[chosen]
    if not placing.is_as_it_stands and placing.shelf is some(at) {
      gather(edit moved, pieces[i].members, shelves[at].id)
    }
  }

  moved
}

// Stands products side by side, from the leftmost that's already on the shelf or else at its end.
fn gather(edit plan: Plan, members: [Slot], shelf_id: Int) {
  line = plan.slots_on(shelf_id)
  start = line.find_where(it => members.has(it)) else line.size
  next = line[start..].first_where(it => not members.has(it))?.id
  for member in members.sorted_by(it => it.shelf_id != shelf_id) {
    plan.move(member.id, shelf_id, before: next)

    // The rows that were set in the stockroom aren't any to keep.
    if member.shelf_id is none { plan.set_rows(member.id, 1) }
  }
}

// The shelves whose products, order or rows change, in walking order.
pub fn Changeover.changed_shelves(self) -> List<Shelf> {
  layout.walking_order(@before).filter(it => @after.slots_on(it.id) != @before.slots_on(it.id))
}

pub fn Changeover.is_for(self, plan: Plan, day: Day) -> Bool { plan == @before and day == @day }

// Returns false if the plan or the day has changed since it was proposed.
pub fn Changeover.make(self, edit plan: Plan, day: Day) -> Bool {
  if not @is_for(plan, day) { return false }
  plan = @after
  true
}
