// A planner for a museum gift shop's shelves. This file has the page's frame.
import icons { Icon }
import site
import widgets/dialog
import widgets/shortcuts { Command }
import widgets/tabs
import widgets/toasts
import widgets/tooltips
import ./commands
import ./editor
import ./files
import ./planner
import ./selection { Screen }
import ./views/changeover_form { ChangeoverForm }
import ./views/day_bar { DayBar }
import ./views/forecast_screen { ForecastScreen }
import ./views/plan_tools { PlanTools, ReplaceQuestion }
import ./views/print_screen { PrintScreen }
import ./views/product_form { ProductForm }
import ./views/products_screen { ProductsScreen }
import ./views/shelf_form { ShelfForm }
import ./views/shelves_screen { ShelvesScreen }
import ./views/shop_form { ShopForm }
import ./views/slow_sellers_form { SlowSellersForm }

// As JavaScript, these would take more than five seconds over the largest changeovers.
const config = site.Config { wasm: ["site/src/rules/knapsack", "site/src/rules/search"] }

type Shortcut = undo | redo | more_rows | fewer_rows | deselect

live key_commands = [
  Command { id: Shortcut.undo, label: "Undo", keys: "mod+z" },
  Command { id: Shortcut.redo, label: "Redo", keys: "mod+shift+z" },
  // The number pad has a + of its own, and elsewhere it usually takes Shift.
  Command { id: Shortcut.more_rows, label: "One row more", keys: "plus" },
  Command { id: Shortcut.more_rows, label: "One row more", keys: "shift+plus" },
  Command { id: Shortcut.more_rows, label: "One row more", keys: "=" },
  Command { id: Shortcut.fewer_rows, label: "One row fewer", keys: "-" },
  Command { id: Shortcut.deselect, label: "Select nothing", keys: "escape" },
]

fn run(shortcut: Shortcut) {
  match shortcut {
    :undo => planner.undo()
    :redo => planner.redo()
    :more_rows => add_rows(1)
    :fewer_rows => add_rows(-1)
    :deselect => selection.select(none)
  }
}

// A key never changes a product that's out of sight.
fn add_rows(count: Int) {
  if selection.screen == :shelves and selection.id is some(id) { commands.add_rows(id, count) }
}

view Page() {
  var listener = shortcuts.Listener()

  <div
    class="page"
    on.keydown={if @listener.press(event, @key_commands) is some(shortcut) { run(shortcut) }}
  >
    <Masthead/>
    <main>
      if planner.is_unreadable { <UnreadableWarning/> }
      <DayBar/>
      <tabs.Panel id="screens" class="screen">
        match selection.screen {
          :shelves => <ShelvesScreen/>
          :products => <ProductsScreen/>
          :forecast => <ForecastScreen/>
          :print => <PrintScreen/>
        }
      </tabs.Panel>
    </main>
    <OpenForm/>
    if files.replacement is not none { <ReplaceQuestion/> }
    <dialog.ConfirmDialog/>
    <toasts.ToastList/>
    <tooltips.Tooltips/>
  </div>
}

view UnreadableWarning() {
  <div class="alert warning unreadable" role="alert">
    <p>
      "The saved plan couldn’t be read, so this is "
      if planner.has_own_plan { "an earlier one." } else { "the example shop." }
    </p>
    <button class="small" on.click={files.download_unreadable_plan()}>
      <Icon name={icons.download}/>"Download the saved text"
    </button>
  </div>
}

view OpenForm() {
  subject = editor.subject else return

  match subject {
    :new_product => <ProductForm id={none}/>
    :product(id) => <ProductForm id={id}/>
    :new_shelf(like) => <ShelfForm id={none} like={like}/>
    :shelf(id) => <ShelfForm id={id}/>
    :shop => <ShopForm/>
    :changeover => <ChangeoverForm/>
    :slow_sellers => <SlowSellersForm/>
  }
}

view Masthead() {
  <header class="masthead">
    <span class="logo"><Icon name={icons.landmark}/></span>
    <hgroup><h1>"Shelf Slots"</h1><p>{planner.plan.shop.name}</p></hgroup>
    <tabs.Tabs
      id="screens"
      class="screens"
      aria-label="Screens"
      items={Screen.all}
      selected={selection.screen}
      on.select={selection.go_to(value)}
    >
      view label(choice) { {choice.label} }
    </tabs.Tabs>
    <div class="tools"><PlanTools/></div>
  </header>
}
