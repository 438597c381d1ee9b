// A change that's worked out and shown before it's made, as a changeover and the slow sellers are.
import ./plan { Plan }
import ./product { Day }

// It leads from one whole plan to another, so what's shown of it can't differ from what's made.
pub data Offer { before: Plan, after: Plan, day: Day }

// A plan that was changed and changed back counts as the same.
pub fn Offer.is_for(self, plan: Plan, day: Day) -> Bool { plan == @before and day == @day }

// Returns false if the plan or the day has changed since it was worked out.
pub fn Offer.make(self, edit plan: Plan, day: Day) -> Bool {
  claim result == (old plan == @before and day == @day)
  claim if result { plan == @after } else { identical(plan, old plan) }

  if not @is_for(plan, day) { return false }
  plan = @after
  true
}
