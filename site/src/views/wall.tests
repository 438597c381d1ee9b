import json
import test_tabs { BrowserTab, css, open_blank_tab, open_tab, wait }
import ../page_helpers {
  names_on, open_with, part_of, stockroom, store_text, stored_text, tickets_on,
}
import ../rules/product { Product }
import ../rules/samples { cup, ledge, mug, pen, shelf_a, shelf_b, shop_of }

with test_tabs

test "each shelf shows what it holds, and the room that's left" {
  tab = open_tab("/")
  expect names_on(tab, "Exhibition") == ["Giants catalogue", "Fossil dig kit", "Poster"]

  // These are 2 × 12 deep, 2 × 2 deep × 3 high, and 2 × 4 deep with a third row off the end.
  expect tickets_on(tab, "Exhibition") == ["holds 24", "holds 12", "holds 8"]

  // Eight bears sell in eight hours, so six last from 10:00 to 16:00.
  expect tickets_on(tab, "Toys") == ["6 · out 16:00", "holds 6", "holds 6"]
  expect tab.texts(css(".spare"))
    == ["7 cm too full", "4 cm free", "12 cm free", "8 cm free", "24 cm free", "Full"]
}

test "the drawing has the units that face the customer" {
  tab = open_tab("/")
  expect tab.count(part_of("Fossil dig kit", ".unit")) == 6
  expect tab.count(part_of("Fern mug", ".unit")) == 3
  expect tab.count(part_of("Poster", ".unit.hollow")) == 1
  expect tab.count(css(".unit.hollow")) == 1
}

test "the drawing is to scale" {
  tab = open_tab("/")
  books = tab.bounding_box(part_of("Giants catalogue", ".pile"))
  kits = tab.bounding_box(part_of("Fossil dig kit", ".pile"))
  pixels_per_cm = books.width / 44.0
  lengths = [books.height, kits.x - books.x, kits.width, kits.height]
  expect lengths.map(pixels => (pixels / pixels_per_cm).round()) == [28.0, 44.0, 32.0, 30.0]
}

test "low breakables and separated sets are marked" {
  tab = open_tab("/")
  expect tab.count(css(".shelf .reach")) == 3
  expect tab.count(part_of("Snow globe", ".hazard")) == 1
  expect tab.count(css(".standing .hazard")) == 1
  expect tab.count(css(".standing .apart")) == 3
}

test "a product is dragged to a shelf, and back to the stockroom" {
  tab = open_tab("/")
  tab.drag("Giants mug", "Fossil dig kit")
  expect names_on(tab, "Exhibition").has("Giants mug")
  expect stockroom(tab) == ["Plush diplodocus", "Amber globe"]
  tab.drag("Giants catalogue", "Amber globe")
  expect stockroom(tab).has("Giants catalogue")
}

test "the keys move a product too, and Escape puts it back" {
  tab = open_tab("/")
  tab.press_in("Move Poster", "space")
  tab.press("left")
  tab.press("escape")
  expect names_on(tab, "Exhibition") == ["Giants catalogue", "Fossil dig kit", "Poster"]
  tab.press_in("Move Poster", "space")
  tab.press("left")
  tab.press("space")
  expect names_on(tab, "Exhibition") == ["Giants catalogue", "Poster", "Fossil dig kit"]
  expect tickets_on(tab, "Exhibition") == ["holds 24", "holds 12", "6 · out 14:21"]
}

test "tickets are colored by their forecast, and required products are pinned" {
  tab = open_tab("/")
  expect tab.texts(css(".ticket.sold-out b")) == ["Cave bear", "Pocket dinosaur"]
  expect tab.texts(css(".ticket.tight b")) == ["Fossil dig kit"]
  expect tab.texts(css(".standing:has(.required) b"))
    == ["Giants catalogue", "Museum guide", "Postcards"]
}

test "a shelf that runs on past its panel says so at the edge, until its end is in view" {
  tab = open_with(shop_of([(ledge, [mug, pen])], rows: [12, 1]))
  tab.resize(each(1280, 360), 800)
  wait(100ms)
  (panel, sign) = (tab.bounding_box(css(".case")), tab.bounding_box(css(".more")))
  edge = panel.x + panel.width
  expect tab.bounding_box(part_of("Pen", ".ticket")).x > edge
  expect sign.width > 40.0 and (sign.x + sign.width - edge).abs() < 1.0

  tab.click(css(".more"))
  wait(1s)
  last = tab.bounding_box(part_of("Pen", ".ticket"))
  expect last.x + last.width <= edge and tab.bounding_box(css(".more")).width == 0.0
}

test "there's no such sign on a shelf that's too full but all in view" {
  tab = open_with(shop_of([(ledge, [mug, pen])], rows: [6, 1]))
  tab.resize(1280, 800)
  wait(100ms)
  expect tab.texts(css(".spare")) == ["20 cm too full"]
    and tab.bounding_box(css(".more")).width == 0.0
}

fn standing(name: Str) -> Text { css(".standing[aria-label='{name}']") }

fn selected(tab: BrowserTab) -> List<Text> { tab.texts(css(".inspector h2")) }

// These go by a point of the product, whatever lies over it there.
fn finger_down_on(tab: BrowserTab, name: Str, x: F64, y: F64) {
  (row, wall) = (tab.bounding_box(standing(name)), tab.bounding_box(css(".wall")))
  tab.finger_down(css(".wall"), row.x - wall.x + x, row.y - wall.y + y)
}

fn tap_on(tab: BrowserTab, name: Str, x: F64, y: F64) {
  finger_down_on(tab, name, x, y)
  tab.finger_up()
  wait(500ms)
}

// Returns whether the page scrolled.
fn flick_up_from(tab: BrowserTab, name: Str, x: F64, y: F64) -> Bool {
  finger_down_on(tab, name, x, y)
  top = tab.bounding_box(css(".wall")).y
  tab.finger_move(standing(name), x, y - 150.0)
  tab.finger_up()
  wait(500ms)
  tab.bounding_box(css(".wall")).y < top - 50.0
}

// The example shop on a touch screen, with Glass vase kept, and as near the middle as it will go.
fn open_at_kept_vase(width: Int = 390, height: Int = 800) -> BrowserTab {
  tab = open_blank_tab()
  tab.add_touch_screen()
  tab.resize(width, height)
  tab.visit("/")
  tab.tap(standing("Glass vase"))
  tab.tap("Keep here")
  tab.reload()
  tab.hover(css(".fixture h2", text: "Window case"))
  vase = tab.bounding_box(standing("Glass vase"))
  tab.scroll_by(
    css(".fixture h2", text: "Window case"),
    0.0,
    vase.y + (vase.height - F64(height)) / 2.0,
  )
  wait(500ms)
  tab
}

fn is_as_it_opened(tab: BrowserTab) -> Bool {
  names_on(tab, "China") == ["Glass vase", "Fern teapot", "Fern mug"]
    and tab.count(part_of("Glass vase", ".unit")) == 2
    and tab.count(part_of("Glass vase", ".kept")) == 1
    and tab.texts(css(".totals dd"))[..3] == ["478", "2 of 18", "£24.10"]
    and tab.is_disabled("Undo")
}

test "a flick from a product's corner or its middle scrolls the page, and moves nothing" {
  (width, height) = each((390, 800), (820, 1180))
  (x, y) = each((12.0, 12.0), (44.0, 80.0))
  tab = open_at_kept_vase(width: width, height: height)
  has_scrolled = flick_up_from(tab, "Glass vase", x, y)
  expect is_as_it_opened(tab)
  expect has_scrolled
}

test "a tap on a product's corner selects it, and a tap on another then selects that" {
  tab = open_at_kept_vase()
  before = tab.bounding_box(standing("Glass vase"))
  tap_on(tab, "Glass vase", 12.0, 12.0)
  expect selected(tab) == ["Glass vase"] and tab.bounding_box(standing("Glass vase")) == before
  expect tab.bounding_box(css(".inspector")).y > before.y + before.height / 2.0
  tab.tap(standing("Cave bear"))
  expect selected(tab) == ["Cave bear"] and is_as_it_opened(tab)
}

test "a finger that has rested on a product carries it, in sight, to another shelf" {
  tab = open_at_kept_vase()
  before = tab.bounding_box(standing("Glass vase"))
  finger_down_on(tab, "Glass vase", 44.0, 80.0)
  wait(1s)
  expect tab.bounding_box(standing("Glass vase")).overlaps(before)
  tab.finger_move(standing("Fern tea tin"), 10.0, 60.0)
  wait(200ms)
  tab.finger_up()
  expect names_on(tab, "Gifts").has("Glass vase") and tab.count(css(".standing .kept")) == 0
}

test "a finger moves the selected product by its handle, without resting" {
  tab = open_at_kept_vase()
  tap_on(tab, "Glass vase", 44.0, 80.0)
  finger_down_on(tab, "Glass vase", 12.0, 12.0)
  tab.finger_move(standing("Snow globe"), 10.0, 60.0)
  wait(200ms)
  tab.finger_up()
  expect names_on(tab, "Toys").has("Glass vase")
}

test "a mouse moves a product that isn't selected by a click on its handle, and one on its new place" {
  tab = open_tab("/")
  tab.tap(standing("Jigsaw"))
  tab.hover(standing("Poster"))
  tab.click("Move Poster")
  tab.click(standing("Bird spotter"))
  expect names_on(tab, "Books").has("Poster")
}

// What came just before a finger lands on a product that isn't selected.
type Prelude = nothing | neighbor_selected | selected_and_let_go | mouse_left_on_it

fn set_up(tab: BrowserTab, prelude: Prelude, name: Str) {
  tab.press("escape")
  match prelude {
    :nothing => {}
    :neighbor_selected => tap_on(tab, "Pen", 8.0, 100.0)
    :selected_and_let_go => for _ in 0..2 { tap_on(tab, name, 8.0, 100.0) }
    :mouse_left_on_it => tab.hover(standing(name))
  }
}

test "wherever a finger lands on a product, a flick scrolls, a tap selects, and the plan stays" {
  set_time_limit(120s)
  tab = open_blank_tab()

  // Without this it's a laptop, whose styles take it for having only a mouse.
  if each(true, false) { tab.add_touch_screen() }
  prelude = each(Prelude.nothing, :neighbor_selected, :selected_and_let_go, :mouse_left_on_it)

  // Pen is narrower than a handle.
  top_shelf = (shelf_a(50), [Product { ..pen, width: 2 }, mug, cup])
  saved = json.encode(shop_of([top_shelf, (shelf_b(50), [])]))
  tab.visit("/")
  store_text(tab, saved)
  box = tab.bounding_box(standing("Mug"))
  (right, bottom) = (box.width - 8.0, box.height - 8.0)
  for (x, y) in [
    (8.0, 8.0),
    (right, 8.0),
    (right / 2.0, bottom / 2.0),
    (8.0, bottom),
    (right, bottom),
  ] {
    set_up(tab, prelude, "Mug")
    expect flick_up_from(tab, "Mug", x, y)
    tab.scroll_by(css(".fixture h2"), 0.0, -1000.0)
    set_up(tab, prelude, "Mug")
    tap_on(tab, "Mug", x, y)
    expect selected(tab) == ["Mug"] and stored_text(tab) == saved
  }
}

test "a slow tap anywhere on a wide product leaves it in its place, though the finger trembles" {
  tab = open_with(shop_of([(ledge, [mug, pen, cup])], rows: [3, 1, 1]))
  width = tab.bounding_box(standing("Mug")).width
  for (x, tremble) in [(width - 8.0, 0.0), (width - 8.0, 2.0), (width / 2.0, 2.0), (8.0, 2.0)] {
    finger_down_on(tab, "Mug", x, 100.0)
    wait(1s)
    if tremble > 0.0 { tab.finger_move(standing("Mug"), x + tremble, 100.0) }
    tab.finger_up()
    wait(500ms)
    expect names_on(tab, "Ledge") == ["Mug", "Pen", "Cup"] and tab.is_disabled("Undo")
  }
}

test "a flick scrolls, and puts nothing down, while a tap on its handle has a product lifted" {
  tab = open_at_kept_vase()
  for _ in 0..2 { tap_on(tab, "Glass vase", 12.0, 12.0) }
  expect tab.count(css(".lifted")) == 1
  expect flick_up_from(tab, "Snow globe", 30.0, 120.0) and tab.is_disabled("Undo")
}
