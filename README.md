# Gift Shop Shelf Slots

A shelf planner for a museum shop. It draws your shelves to scale, works out how many units fit,
predicts what will sell out before staff can restock, and suggests which rows to give up. It runs in
the browser with no server, and saves the plan there. It's written in Stet, whose pages are
experimental, and it has only been tried in Chromium.

    stet run --watch    # serves the page, and needs Node 22.15 or later
    stet test           # runs the tests
    stet prove          # proves the claims
    stet release        # writes the site to site/dist

## Using it

It opens on an example shop that's making room for a dinosaur exhibition. **Plan** starts an empty
one, and downloads or opens a backup. At the top, choose the kind of day and how often staff restock.

- **Shelves.** Drag a product to a shelf, or select it to see where it fits and to set its rows (the
  keys `+` and `-` work too). Warnings and suggestions are beside the shelves. **Watch it sell** plays
  the day out. Ctrl+Z or ⌘Z undoes any change to the plan.
- **Products.** Enter sizes, profit and daily sales, one at a time or from a CSV file.
- **Forecast.** See when each product sells out, and the profit that's missed.
- **Print.** Print strips for the shelves' edges, and a restocking list.

## The rules that it keeps

These are **proved**, for the functions in site/src/rules.

- **Only whole units count.** No unit that's counted sticks out past the shelf's end, depth or
  headroom, and every planned unit that fits is counted.
- **Only stackable products are stacked.**
- **A suggestion never takes a required product's last row,** and following one leaves every required
  product on its shelf. The suggested rows always fit the shelf's width. A shelf that's too full always
  gets a suggestion, unless one row of each required product is already too much.
- **Sell-out warnings use the chosen day's sales.** There's a warning just when that day's sales outrun
  what the restocks supply, and it gives the minutes of trading until the stock is gone.
- A product counts as a hazard just when it's breakable and its shelf is within toddlers' reach.
- A product is never on a shelf that doesn't exist, and deleting a shelf loses no product.
- A CSV file that's refused changes nothing.
- The search behind the suggestions finds the cheapest rows that fit, for the costs that it's given.

These are **only tested**: those costs, and so that a suggestion misses the least profit (checked
against trying every choice, on overfull shelves of three products); that following a suggestion sets
the rows that it showed; multiplying rows, depth and layers into a total; separated sets; sums of money;
clock times; reading CSV; saving and Undo; and all that the page draws and prints, including which
day it passes to the rules. Printing was checked in Chromium's print mode, and not on paper.

## What the brief left open

- A *row* runs from the shelf's front edge to its back. Products aren't turned to fit, and there's no gap
  between rows. A product has one place, with 1 to 99 rows. Sizes are in centimeters.
- A shelf may be left too full while you think. Rows that hang over its right end hold nothing.
- Shelves are full at opening, sales are steady, restocks are evenly spaced, and the stockroom never
  runs out. If restocks are days apart, each of those days is of the chosen kind.
- Stock that goes just as staff arrive isn't a sell-out. It "only just lasts", as does any of which more
  than four fifths sells. The totals leave out products in the stockroom.
- To make room, a suggestion keeps as many products on sale as it can, then misses the least profit,
  and then prefers few rows, from products with stock to spare. On a shelf that already fits, it may add
  or trade rows to earn more, and takes nothing off sale. It never moves a product to another shelf.
- Toddlers reach a shelf that's up to 110 cm from the floor. That's a guess to change in the settings,
  and not a safety standard.
- A set is together if it's side by side on one shelf, or all in the stockroom.
- An import matches products by name, and keeps their places. It needs the columns `name`, `width`,
  `height`, `depth`, `profit`, `weekday`, `weekend`, `holiday` and `opening`. If it leaves out `stackable`,
  `breakable`, `required`, `set`, `shape` or `color`, a product keeps what it had.

## The code

site/src/rules has the rules, with no state or views. site/src/planner.stet holds the plan, and every
change goes through it. site/src/views has the screens. Tests are beside what they test.

The page uses Stet's look, icons, data_table, sortable, undo, uploads, dialog, toasts, tabs, menus,
tooltips, shortcuts and combobox. It leaves out extra/panes, since the side column is of a fixed width
and drops below the shelves on a phone, and extra/zoomable, whose drag to pan would compete with
dragging products.
