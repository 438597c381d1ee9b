# Gift Shop Shelf Slots

This page helps a museum shop's manager to plan her shelves. It draws them to scale, works out how many units
fit, predicts what will sell out before staff can restock, and suggests which rows to give up. It runs in the
browser with no server, and saves the plan there. It's written in Stet, whose pages are experimental, and it has
only been tried in Chromium.

To start it, run the first command and open the address that it prints.

    stet run --watch       # serves the page, and needs Node 22.15 or later
    stet test --scripts    # runs the tests
    stet prove             # proves the claims
    stet release           # writes the site to site/dist

## A first plan

The page opens on an example shop that's making room for a dinosaur exhibition.

1. **Choose the day.** Press **Exhibition opening**, and leave staff restocking once a day. The top of the page
   shows 478 units, 6 of 18 products selling out, £287.05 of profit missed and £267.20 off sale.
2. **Enter a product.** Press **New product**. Call it Dinosaur egg, with a profit of 3. Make it 8 cm wide, 10
   high and 6 deep, give it daily sales of 2, 4, 6 and 8, and press **Save**. It waits in the stockroom, so the
   profit off sale rises to £291.20.
3. **Place it.** Press **Choose a shelf**, and pick Gifts, which says "fits". Its one row holds 5 units, and
   sells out at 15:00. Press the **+** beside "Rows facing out", and it holds 10 and lasts.
4. **Follow a card.** One beside the shelves says "Exhibition is 7 cm too full" and "Give up 1 row of Poster".
   Press its **Make this change**, and that shelf says "Full".
5. **Bring in the rest.** Press **Plan a changeover**. Plush diplodocus is already ticked, so tick Giants mug
   and Amber globe, and press **Propose changes**. The profit missed would fall to £162.60, with £0.00 off sale.
   Press **Make these changes**, and then **Close**. The only warnings left are for 8 products that sell out.
6. **Print.** Open **Print** to see six strips for the shelves' edges. The first tells staff to fill Giants
   catalogue to 48, as "4 rows × 12 deep". Press **Print this**. Then choose **Restocking list**, which says to
   bring 319 units on each round.

**Watch it sell** plays the day out, and **Forecast** lists when each product sells out and what it misses.
**Products** has every product's details, and imports them from a CSV file. For a shop of your own, press
**Plan** and then **Start an empty shop**. That menu also downloads or opens a backup.

## What's proved, checked and tested

- A rule marked **Proved** holds for every input, whenever the calculation gives an answer. The proofs take as
  given which spellings are one name, and how each line of a file was read.
- One marked **Checked** is enforced as the page runs.
- Every other rule is only tested. So is all that the page draws and prints, and that each screen asks about the
  right plan and day. So are the number of rounds in each choice of restocking, the adding up of several
  products' figures, the order of the shelves, and how any tie is broken.
- A **Limit** is one that the owner has accepted.

Warnings, totals, strips, changeovers and slow sellers are compared with plain models on generated shops.
Printing was tried in Chromium's print mode and not on paper, and touch with its emulated finger and not on a
phone. Outlasting a crash was tried by hand, by killing Chromium.

## Shelves and sets

- A *row* runs from the shelf's front edge to its back. Products aren't turned to fit, and there's no gap
  between rows. Sizes are in centimeters.
- **Proved:** Only whole units count, and only stackable products are stacked. A product's total is its rows
  times its depth times its layers. No unit sticks out of the shelf, and no more would fit in those rows.
- **Proved:** A product is a hazard exactly when it's breakable and its shelf is within toddlers' reach.
- **Proved:** Each set is flagged once if it's separated, and otherwise not at all. A set is together if it's
  side by side on one shelf, or all in the stockroom. Which member the warning selects is only tested.
- **Proved:** A card or a list of slow sellers finds exactly the sets that its change would separate. The page
  shows each as in "Separates Tea".
- **Limit:** A product has one place, with 1 to 99 rows.
- **Limit:** A shelf may be left too full while you think. Rows that hang over its right end hold nothing.
- **Limit:** A product that's too tall or deep for its shelf is flagged, and left for you to move. A card only
  takes it off to make room on a shelf that's too full.
- **Limit:** Toddlers reach a shelf that's up to 110 cm from the floor. That's a guess to change in the
  settings, and not a safety standard.

## Sales

- Shelves are full at opening, and the stockroom never runs out. If restocks are days apart, each of those days
  is of the chosen kind.
- **Proved:** A sell-out is warned of exactly when the chosen day's sales outrun the restocks, going by the
  product's total. The soonest comes first, and never at a time when the shop is shut. The stock that's left,
  the units to bring and each product's missed profit come from the same sales.
- **Proved:** Other stock "only just lasts" if more than four fifths of it sells, even if it goes as staff
  arrive.
- **Proved:** The list behind the first three totals, the warnings and the printouts has each shelved product
  once, and nothing else.
- **Proved:** The profit off sale is what the stockroom's products would earn, added up and then rounded once. A
  product *earns* the chosen day's sales times its profit, however many units fit and however often staff
  restock.
- **Limit:** Sales are steady, and restocks are evenly spaced.

## Changing the plan

- Drag a product to move it, or select it to choose its shelf and its rows. The keys `+` and `-` work too. A
  shelf that runs past its panel says **More** at the edge, which scrolls to its last product.
- On a touch screen, a swipe from a shelved product scrolls and a tap selects it, and neither changes the plan.
  A finger moves one by resting on it first, or by the handle at its top left once it's selected. The
  stockroom's handles always show.
- **Proved:** A moved product stands where it was sent, with its details and rows, and the others keep their
  order.
- **Proved:** Adding, editing or deleting a product or a shelf changes no other, except that a deleted shelf's
  products go to the stockroom. A product is never on a shelf that doesn't exist.
- Select a shelved product to mark it **Keep here**. The mark is saved with the plan, and cards ignore it.
- **Proved:** The mark ends when the product leaves its shelf, by a move, a card or the shelf's deletion. It
  outlasts an edit, an import, a change of rows and a move along the shelf.
- **Checked:** What's typed or imported is refused if it's outside its limits. So is a saved plan or a backup
  whose sizes, rows, ids or shelves aren't valid.

## Names

- Capitals don't count when names are compared or searched. The forms refuse a product's or a shelf's name
  that's already taken.
- In a product's or a set's name, and in a search, a run of spaces counts as one, and so does a tab or a
  no-break space. In a shelf's or a fixture's name every space counts, so `Oak  case` isn't `Oak case`.
- **Limit:** A saved plan or a backup may repeat a product's name, as when it's edited by hand or has both
  `Fern mug` and `Fern  mug`. It still opens, and either product can be edited. Until one is renamed or deleted,
  an import only finds the first, and that plan's own download is refused as listing it twice.

## Cards

A card suggests rows for one shelf, and never moves a product to another.

- **Proved:** A card never takes a required product's last row. It never adds a row of a breakable within
  toddlers' reach, though you can add one by hand.
- **Proved:** A shelf that's too full gets one, unless one row of each required product is already too much. It
  gives up the rows that keep the most products on sale, then miss the least profit, and then take off the
  fewest products that name a set. A product counts there even if it's alone in its set or doesn't fit the
  shelf.
- **Proved:** A shelf that fits gets one exactly when other rows that fit, keep those rules and take nothing off
  sale would earn more. It's offered those that earn the most.
- If that leaves a tie, a card prefers to change few rows, and those of products with stock to spare.
- **Proved:** Following a card sets its rows, the shelf then fits, and no other product is touched. It's refused
  exactly when it's no longer what would be suggested, and then nothing changes.
- It's also refused if the sets that it separates have changed.
- **Limit:** A product which earns nothing, such as a free map, is offered no more rows, even if it sells out.

## Offers

A changeover and a list of slow sellers each *offer* a change to the whole shop, for the chosen day.

- Each asks for a figure from 0 to 1,000. That's 5 until you set it, and lasts until the page is reloaded.
- Each shows both profit totals before and after, as the top of the page would. Nothing changes until you press
  **Make these changes** or **Take these off**, which is one step for Undo.
- **Proved:** The change that's made is exactly the one that was offered. It's refused exactly when the plan or
  the day differs from the offer's, and then nothing changes. A plan that was changed back counts as the same.
- **Limit:** Escape closes an offer without asking.

## Changeovers

**Plan a changeover** proposes shelves and rows, and brings in the stockroom products that you tick. Ticking one
of a set ticks the rest of it in the stockroom, and required products start ticked. The proposal names the
ticked products that it leaves out, and can be printed until it's closed.

- **Proved:** After a changeover, every shelf fits. The shelves that it lists are exactly those whose products,
  order or rows change.
- **Checked:** Every shelved product still has a row, and each one marked "Keep here" is on its shelf. No
  breakable arrives or gains a row within toddlers' reach, and no set becomes separated. The shelves, the
  settings and the products' details are as they were. The search isn't proved, but this check is proved to miss
  no breach, and a proposal that fails it is never shown.
- **Proved:** When it chooses a shelf's rows, no others that fit would miss less profit, with every product
  keeping a row and no breakable gaining one within reach. That it does so for every shelf, and for the right
  day, is only tested.
- Unticked products stay in the stockroom, and no product goes to a shelf that it's too tall or deep for.
- A set's shelved and ticked products either stay where they are, or all stand side by side on one shelf, from
  the place of the leftmost one already there. Other arrivals go at the right end, and the rest keep their
  order. Rows may change either way.

Of two plans, the first of these points on which they differ decides which is better.

1. It has less overhang in all, counting one row of each product.
2. It has fewer required products with no unit on show.
3. It has fewer hazards.
4. It has fewer other products with no unit on show.
5. It has fewer separated sets.
6. It has less profit missed plus profit off sale, before rounding, plus your figure for each shelved product
   that changes shelf.
7. It has fewer shelved products changing shelf, and then fewer rows added or given up. A product from another
   shelf is compared with the rows that it had there, and all the rows of one from the stockroom count as added.

No plan that places one product or set differently is better than the proposal, and none that places two
differently is better on points 1 to 5. The same shop and choices always give the same proposal.

A shelf is made to fit even where that scores worse than leaving it too full. Giving up rows that only hung over
the end counts on point 7, and making room for a product that's too tall or deep and can't move may miss more
profit. Only on such a shelf can a proposal be worse than the present shop. If any overhang remains, it offers
nothing, and names the shelves that can't now hold one row of each product.

- **Limit:** It may not find the best of all plans. It finds a way to make everything fit if that takes two
  moves, but may miss one that takes more.

## Slow sellers

**Find slow sellers** offers to send the shelved products that earn too little to the stockroom.

- **Proved:** The list has exactly the shelved products that earn less than your figure, and aren't required or
  marked "Keep here". Each is listed once, with the lowest earner first.
- **Proved:** Earnings are compared before rounding, and given to the nearest penny. So a product that earns
  £4.998 is under £5, though its line says £5.00.
- **Proved:** Only the listed products come off. The others keep their shelves, order and rows.
- Ties go in the order that staff pass the shelves, and then from left to right. With nothing to list, it says
  "No slow sellers to take off", and offers no change.
- To take a required product off, clear its mark or move it by hand.

## Importing and downloading products

An import updates the products that the plan has by the same names, and puts the rest in the stockroom.

- A file needs the columns `name`, `width`, `height`, `depth`, `profit`, `weekday`, `weekend`, `holiday` and
  `opening`. If it leaves out `stackable`, `breakable`, `required`, `set`, `shape` or `color`, a product keeps
  what it had.
- Any other column is ignored, and those may share a heading. The message names each heading once unless it's
  blank, and then stays as long as a refusal does.
- Cells are split by commas, semicolons, tabs or bars. Between semicolons a number may have a decimal comma, but
  one such as 1,200 or 1.200 is refused, since it could be in thousands.
- A mark is set by `yes`, `y`, `true`, `1` or `x`, and cleared by `no`, `n`, `false` or `0`, in capitals or not.
  Any other word refuses the file. A blank cell keeps the mark, and means no for a new product. A blank `set`
  means no set.
- A file is refused if it lists no products. It's refused if it repeats a heading that's read, which is named,
  or a product, for which it gives the name and both lines of the earliest repeat.
- **Proved:** A product in the plan only loses a mark if its cell says no, and only gains one if it says yes.
- **Proved:** An import loses no product, overwrites none with one of another name, and keeps every place and
  row count. One that succeeds has brought in each line's name, sizes, profit and sales, though a name that
  differs only by the spaces around it may stay as it was. One that's refused changes nothing.
- A download puts a ' before a name or a set that a spreadsheet would change, such as `007` or `=1+1`. An import
  takes a ' off only where a download would have put it, so `'66 World Cup mug` and `'80s` keep theirs. A till's
  `'007` is read as `007`, so to name `'007`, write `''007`.
- Downloading your products and importing that file changes no product.
- **Limit:** An import ignores an unknown shape or color without a word.

## Saving and Undo

- Each change to the plan is saved at once, and outlasts a crash of the browser.
- The page asks before Escape closes a half-filled form, and before it's left with such a form or after a save
  has failed.
- Undo, which is Ctrl+Z or ⌘Z, holds your last 200 changes. It ends when another tab changes the plan or you
  leave the page, so neither Undo nor Redo erases what another tab has saved.
- Before your plan is replaced by an empty shop, the example or a backup, the page asks, and says what ends
  Undo. The question's **Download a backup** downloads your present plan, and leaves the question open.
- If a tab's save has failed and another tab then saves, the first saves nothing over the other's work. It keeps
  its own on show, to download as a backup. Reload it to go on from the saved plan.
- If the saved plan can't be read, the page says so, and offers its exact text as a download.
- **Limit:** Two saves at the same instant, from two tabs, can lose a change, even if one is an Undo.
- **Limit:** A crash can lose the chosen day.
- **Limit:** An unreadable plan's download ends at the next change to the plan.
- **Limit:** After a save that changes nothing, the warning about an unreadable plan calls the example shop "an
  earlier one".

## The code

site/src/rules has the calculations and their claims, with no state or views. Never merge a spec function or a
test's model with the code that it checks, since one slip would then change both.

| To change | Look in site/src/rules at |
|-|-|
| What's saved | `plan`, `product` and `shelf` |
| What fits, sells out or is flagged | `shelf`, `layout`, `forecast`, `earnings` and `checks` |
| Which names are the same | `names` |
| The cards | `advice`, which gets each product's `share` from `best_rows` and its `knapsack` |
| A changeover | `changeover`, which takes the allowed `placings` through `search` and `refitting`, and checks the result |
| Slow sellers | `slow_sellers`, which like a changeover gives an `offer` |
| CSV files | The folder spreadsheet, for their `columns`, `writing`, `reading` and `importing` |

In site/src, `planner` holds the plan and Undo, and every change goes through it. `plan_storage` saves the plan
and notices other tabs, and `commands` has what the screens ask for. The screens are in site/src/views.

Tests are beside what they test. They build their shops with rules/samples.tests, and work the page with
page_helpers.tests. walkthrough.tests follows "A first plan".

The scripts in test/ check that an import's work grows in step with its file, and bound a changeover's for 300
products on 30 shelves. That runs in a worker, with `search` and `knapsack` as Wasm. In Chromium it took about
half a second, or 2.5 s with ten-meter shelves and 99 rows of everything. The slowest of 1,500 hard shops took
4.5 s.

The page uses Stet's look, icons, data_table, sortable, undo, uploads, dialog, toasts, tabs, menus, tooltips,
shortcuts and combobox. It leaves out extra/panes, since the side column is of a fixed width and drops below the
shelves on a phone, and extra/zoomable, whose drag to pan would compete with dragging products. A changeover's
ticks use the combobox's picker, and not MultiSelect, which takes what's chosen out of its list. The question
before a plan is replaced is an AlertDialog, since `dialog.confirm` has only its two buttons.
