// The page's state. Other files read the plan here, and change it only through these functions.
import ./rules/checks
import ./rules/example
import ./rules/layout
import ./rules/product { Day }

pub var plan = example.example_plan()
pub var day = Day.weekend

pub live trading = @plan.trading(@day)
pub live displays = layout.all_displays(@plan, @day)
pub live separated_sets = checks.separated_sets(@plan)

pub fn choose_day(chosen: Day) { @day = chosen }

pub fn move(id: Int, shelf_id: Int?, before: Int? = none) {
  @plan.move(id, shelf_id, before: before)
}
