# Gift Shop Shelf Slots

A shelf planner for a museum shop. It draws your shelves to scale, works out how many units fit,
predicts what will sell out before staff can restock, and suggests which rows to give up. It runs in
the browser with no server, and saves the plan there. It's written in Stet, whose pages are
experimental, and it has only been tried in Chromium.

    stet run --watch    # serves the page, and needs Node 22.15 or later
    stet test           # runs the tests
    stet prove          # proves the claims
    stet release        # writes the site to site/dist

## Limits

The owner has accepted these.

- A product that earns nothing, such as a free map, is offered no more rows, even if it sells out.
- A product that's too tall or deep for its shelf is flagged, and left for you to move. A card only
  takes it off to make room on a shelf that's too full.
- A product has one place, with 1 to 99 rows.
- A shelf may be left too full while you think. Rows that hang over its right end hold nothing.
- Sales are steady, and restocks are evenly spaced.
- Toddlers reach a shelf that's up to 110 cm from the floor. That's a guess to change in the settings,
  and not a safety standard.
- A changeover may miss a way that takes three moves, and Escape closes its proposal without asking.
- A backup that's edited by hand may repeat a name. An import then only finds the first such product.
- Two saves at the same instant, from two tabs, can lose a change. A crash can lose the chosen day.
- An unreadable plan's download ends at the next change to the plan.

## Using it

It opens on an example shop that's making room for a dinosaur exhibition. **Plan** starts an empty
one, and downloads or opens a backup. At the top, choose the kind of day and how often staff restock.

- **Shelves.** Drag a product to a shelf, or select it to see where it fits and to set its rows (the
  keys `+` and `-` work too). Warnings and suggestions are beside the shelves. **Watch it sell** plays
  the day out. Ctrl+Z or ⌘Z undoes a change to the plan. A shelf that's so full that it runs past its
  panel says **More** at the edge, which scrolls to its last product.
- **On a touch screen,** a swipe from a shelved product scrolls, and a tap selects it. A finger moves one
  only by resting on it first, or by the handle that shows at its top left once it's selected. The
  stockroom's handles always show. Scrolling or selecting never changes the plan.
- **Products.** Enter sizes, profit and daily sales, one at a time or from a CSV file.
- **Forecast.** See when each product sells out, and the profit that's missed.
- **Print.** Print strips for the shelves' edges, and a restocking list.

Each change to the plan is saved at once, and outlasts a crash of the browser. The page asks before Escape
closes a half-filled form, and before it's left with such a form or after a save has failed. If the saved
plan can't be read, the page says so and offers its exact text as a download, until the next change to the plan.

Undo holds your last 200 changes, and ends when another tab changes the plan or you leave the page. Before
your plan is replaced by an empty shop, the example or a backup, the page asks, and gives those limits. The
question's **Download a backup** downloads your present plan, and leaves the question open.

Undo and Redo never erase what another tab has saved, unless both save at the same instant. If a tab's save
has failed and another tab then saves, the first keeps its unsaved work on show, to download as a backup. Its
Undo ends, and it saves nothing over the other's work. Reload it to go on from the saved plan.

## Changeovers

**Plan a changeover**, on the Shelves screen, proposes shelves and rows for the whole shop, for the chosen
day and restocking. Tick the stockroom products to bring in. Ticking one of a set ticks the rest of it
that's in the stockroom, and required products start ticked.

- Nothing shelved goes to the stockroom, and unticked products stay there.
- No product goes to a shelf that it's too tall or deep for. No breakable goes within toddlers' reach, and
  one that's left there gains no row.
- A set's shelved and ticked products either stay where they are, or all stand side by side on one shelf,
  from the place of the leftmost one already there. Other arrivals go at the right end, and the rest keep
  their order. Rows may change either way.
- A product that's marked **Keep here** stays on its shelf. Select a shelved product to mark it. The mark
  is saved, outlasts edits and imports, and ends when the product leaves that shelf. Cards ignore it.

Of two plans, the first difference decides which is better:

1. Less overhang in all, counting one row of each product.
2. Fewer required products with no unit on show.
3. Fewer toddler hazards.
4. Fewer other products with no unit on show.
5. Fewer separated sets.
6. Less profit missed plus profit off sale, before rounding, plus a figure for each shelved product that
   changes shelf. That's 5 unless you set it, from 0 to 1,000, which lasts until the page is reloaded.
7. Fewer shelved products changing shelf, and then fewer rows added or given up. A product from another
   shelf is compared with the rows that it had there. All the rows of one from the stockroom count as added.

Every shelf is made to fit, even where that scores worse than leaving it too full. Giving up rows that only
hung over the end counts on point 7. If a product that's too tall or deep hangs there and can't move, making
room for its row can also miss more profit. Only on such a shelf can a proposal be worse than the present shop.

It may not find the best of all plans. But each shelf gets the best rows for its products, no plan that
places one product or set differently is better, and none that places two differently is better on points
1 to 5. The same shop and choices always give the same proposal.

The proposal lists each shelf that changes, both profit totals before and after, and the ticked products
that it leaves in the stockroom. It can be printed until it's closed. **Make these changes** is one step
for Undo, and is refused if the plan or the day is no longer the one that it was worked out for. If any
overhang remains it offers nothing, and names the shelves that can't now hold one row of each product.
That never happens if placing two products or sets differently would make everything fit, but it may miss
a way that takes more.

## Slow sellers

**Find slow sellers**, on the Shelves screen, suggests taking off the shelved products that earn less than a
figure a day. That's 5 unless you set it, from 0 to 1,000, which lasts until the page is reloaded.

- What a product earns is the chosen day's sales times its profit, before rounding, however many units fit
  and however often staff restock. So one that earns £4.998 is under £5, though its line says £5.00.
- A product that's required, or marked **Keep here**, is never listed. To take a required one off, clear its
  mark or move it by hand.
- The lowest earner comes first. Ties go in the shelves' walking order, and then from left to right.
- The list gives both profit totals before and after, and says "Separates Tea" where a card would. With
  nothing to list, it says "No slow sellers to take off", and offers no change.

Nothing changes until you press **Take these off**, which sends the listed products to the stockroom as one
step for Undo. The other products keep their shelves, order and rows. It's refused if the plan or the day
is no longer the one that the list was made for. A plan that was changed and changed back counts as the same.

## The rules that it keeps

### Proved

These are proved of the calculations in site/src/rules, whenever one gives an answer. No proof covers what a
screen shows, or that it asks about the right plan and day. That and the other gaps are under "Only tested".

**Shelves and sales**

- **Only whole units count, and only stackable products are stacked.** A product's total is its rows times
  its depth times its layers. No unit sticks out past the shelf's end, depth or headroom, and no more would
  fit in those rows. The forecast uses that same total.
- **Sell-out warnings use the chosen day's sales.** There's a warning exactly when those sales outrun the
  restocks. The soonest comes first, and its time is never one at which the shop is shut. "Only just lasts",
  the stock that's left, the units to bring and each product's missed profit come from the same sales.
- "Profit off sale a day" is the chosen day's sales times the profit, added up over the stockroom's products
  and then rounded once. Restocking doesn't affect it.
- The totals, warnings and printouts start from a list that has each shelved product once, and nothing else.
- A product is a hazard exactly when it's breakable and its shelf is within toddlers' reach.
- Every separated set is flagged once, and no other set is.

**Suggestions,** which are the cards beside the shelves

- **A suggestion never takes a required product's last row.**
- **It never adds a row of a breakable within toddlers' reach.** You can still add one by hand.
- A shelf that's too full always gets one, unless one row of each required product is already too much. It's
  the best way to give up rows: it keeps the most products on sale, then misses the least profit, and then
  takes off the fewest products that belong to a set.
- A shelf that fits gets one exactly when other rows would earn more, with every product keeping a row and
  no breakable gaining one within toddlers' reach. It's offered the rows that earn the most.
- Following one sets the suggested rows, and the shelf then fits. No other product is touched. It's refused
  exactly when it's no longer what would be suggested, and then nothing changes.
- The sets that it's found to separate are exactly those that following it would separate.

**Changeovers**

- **After a changeover, every shelf fits.**
- **The change that's made is exactly the one that was proposed.** It's refused exactly when the plan or the
  day differs from the proposal's, and then nothing changes.
- The shelves that it lists are exactly those whose products, order or rows change.
- When it chooses a shelf's rows, no others that fit would miss less profit, with every product keeping a
  row and no breakable gaining one within toddlers' reach.

**Slow sellers**

- **The list has exactly the shelved products that earn less than the figure** on the chosen day, before
  rounding, and aren't required or marked "Keep here". Each is listed once, with the lowest earner first, and
  its earnings are given to the nearest penny.
- **Only the listed products come off.** The others keep their shelves, order and rows. Taking them off is
  refused exactly when the plan or the day differs from the list's, and then nothing changes.
- The sets that the list is found to separate are exactly those that taking them off would separate.

**Changing the plan**

- A moved product stands where it was sent, with its details and rows, and the others keep their order.
- Adding, editing or deleting a product or a shelf changes no other, except that a deleted shelf's products
  go to the stockroom. A product is never on a shelf that doesn't exist.
- **"Keep here" ends when a product leaves its shelf,** by a move, a card or the shelf's deletion. Editing or
  importing the product, changing its rows and moving it along its shelf all leave the mark alone.

**Imports,** going by each line as it was read from the file

- **An import never clears a stackable, breakable or required mark unless that product's cell says no.** Nor
  does it mark a product that's already in the plan unless its cell says yes.
- It loses no product, overwrites none with one of another name, and keeps every place and row count.
- One that succeeds has brought in each line's name, sizes, profit and sales. A name that differs only by
  the spaces around it may stay as it was. An import that's refused changes nothing.

### Checked as the page runs

A changeover's search isn't proved, so every proposal is checked, and the check is proved to miss no breach
of these rules. A proposal that failed would be an error, and would never be shown.

- Every product that was shelved still has a row, and each one marked "Keep here" is on its shelf.
- No row of a breakable is added within toddlers' reach, and no set is separated.
- The shelves, the settings and the products' details are as they were.

What's typed or imported is refused if it's outside its limits. So is a saved plan or a backup whose sizes,
rows, ids or shelves aren't valid. Repeated names aren't looked for there.

### Only tested

- **All that the page draws and prints.** That includes the wording of cards and lists, which day each screen
  uses, and that the totals "before" and "after" match those at the top of the page.
- **Touch:** that a swipe scrolls and a tap selects, and neither changes the plan. The finger was Chromium's
  emulated one, and not on a real phone.
- **Sums and order:** how many rounds each choice of restocking means, adding up several products' figures,
  the order of the shelves, and how any tie is broken.
- **Names:** which spellings are one product's name, or one set's. The proofs take that as given.
- **Sets:** which member to move, and that a card is refused if the sets that it separates have changed.
- **The rest of a changeover:** where products may go and in what order, that every shelf's rows are chosen
  and for the right day, that no nearby plan is better, when it offers nothing, and that the same shop gets
  the same proposal.
- **Reading and writing CSV:** that a sound file is accepted, that each name, number and mark is taken
  correctly from its own cell, and that a yes or a no does change the product's mark. So are which ' comes
  off, that importing a download changes no product, the messages about repeats and ignored columns, and that
  an import's work grows in step with its file.
- **Keeping your work:** saving, Undo and its limits, that it never erases another tab's work, asking before
  work is lost, downloading an unreadable plan, and the forms' refusal of a name that's taken.

The warnings, totals and strips are compared with a plain model on generated shops, in site/src/planner.tests,
and so are changeovers, in site/src/rules/changeover_model.tests. Printing was checked in Chromium's print
mode, and not on paper. Outlasting a crash was checked by hand, by killing Chromium.

test/changeover_work.sh bounds a changeover's work for 300 products on 30 shelves. In Chromium such shops took
about half a second, or up to 2.5 s with ten-meter shelves and 99 rows of everything. The slowest of 1,500 that
were made to be hard took 4.5 s.

## What the brief left open

- A *row* runs from the shelf's front edge to its back. Products aren't turned to fit, and there's no gap
  between rows. Sizes are in centimeters.
- Shelves are full at opening, and the stockroom never runs out. If restocks are days apart, each of
  those days is of the chosen kind.
- Stock that goes just as staff arrive isn't a sell-out. It "only just lasts", as does any of which more
  than four fifths sells. The first three totals leave out products in the stockroom.
- To make room, a card's suggestion keeps as many products on sale as it can, then misses the least profit, then
  takes off the fewest products that name a set, and then prefers few rows, from products with stock to
  spare. For that, a product counts even if it's alone in its set, or doesn't fit the shelf. On a shelf
  that already fits, a suggestion may add or trade rows to earn more, and takes nothing off sale. It never
  moves a product to another shelf.
- A set is together if it's side by side on one shelf, or all in the stockroom. A card says "Separates
  Tea", with the set's name, for each set that's together now and wouldn't be afterward.
- Wherever products' or sets' names are compared or searched, capitals don't count, and a run of spaces counts
  as one. So does a tab or a no-break space. A saved plan or a backup that has both `Fern mug` and `Fern  mug`
  still opens, and either can be edited. Until one is renamed or deleted, an import only finds the first, and
  that plan's own download is refused as listing it twice.
- An import matches products by name, and keeps their places. It needs the columns `name`, `width`,
  `height`, `depth`, `profit`, `weekday`, `weekend`, `holiday` and `opening`. If it leaves out `stackable`,
  `breakable`, `required`, `set`, `shape` or `color`, a product keeps what it had. Any other column is
  ignored, and the message names it unless its heading is blank. That message stays as long as a refusal.
- Ignored columns may share a heading, which is named once. A repeated heading that the import does read
  refuses the file, and the message names it.
- A mark is set by `yes`, `y`, `true`, `1` or `x`, and cleared by `no`, `n`, `false` or `0`, in capitals
  or not. Any other word refuses the file. A blank cell keeps the mark, and means no for a new product.
  A blank `set` cell means no set.
- A file that lists a product twice is refused, with the name and both lines of the earliest repeat.
- Cells are split by commas, semicolons, tabs or bars. Between semicolons a number may have a decimal
  comma, and one such as 1,200 or 1.200 is refused, since it could be in thousands. So is a file that
  lists no products.
- A download puts a ' before a name or a set that a spreadsheet would change, such as `007` or `=1+1`. An
  import takes a ' off only where a download would have put it, so `'66 World Cup mug` and `'80s` keep
  theirs. A till's `'007` can't be told from a download's, and is read as `007`. To name `'007`, write `''007`.
- Downloading your products and importing that file changes no product.

## The code

site/src/rules has the rules, with no state or views, and its proofs folder has their longer lemmas.
site/src/planner.stet holds the plan, and every change goes through it. site/src/views has the screens.
A changeover goes from `placings`, which lists what's allowed, through `search`, to `changeover`, which
sets the rows and checks the result. It's worked out in a worker, and `search` and `knapsack` run as Wasm.
Tests are beside what they test, and `stet test --scripts` also runs those in test/.

The page uses Stet's look, icons, data_table, sortable, undo, uploads, dialog, toasts, tabs, menus,
tooltips, shortcuts and combobox. It leaves out extra/panes, since the side column is of a fixed width
and drops below the shelves on a phone, and extra/zoomable, whose drag to pan would compete with
dragging products. A changeover's ticks use the combobox's picker, and not MultiSelect, which takes what's
chosen out of its list. The question before a plan is replaced is an AlertDialog, since `dialog.confirm` has
only its two buttons.
