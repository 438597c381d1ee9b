// What the manager is looking at: a screen, and perhaps one product.
import ./planner

pub table Screen | label: Str {
  shelves        | "Shelves"
  products       | "Products"
  forecast       | "Forecast"
  print          | "Print"
}

pub var screen = Screen.shelves
pub var id: Int? = none
pub live slot = planner.plan.slot(@id)

pub fn go_to(chosen: Screen) { @screen = chosen }

pub fn select(chosen: Int?) { @id = chosen }

pub fn toggle(chosen: Int) {
  @id = if @id == chosen { none } else { chosen }
}

// Selects a product, and brings its drawing into view.
pub fn show(chosen: Int) {
  (@screen, @id) = (:shelves, chosen)
  Window.scroll_into_view("slot-{chosen}")
}
