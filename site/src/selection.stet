// The product that the manager is working on.
import ./planner

pub var id: Int? = none
pub live slot = planner.plan.slot(@id)

pub fn select(chosen: Int?) { @id = chosen }

pub fn toggle(chosen: Int) {
  @id = if @id == chosen { none } else { chosen }
}
