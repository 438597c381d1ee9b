# Reviews

## 2027-01-08, of commit 6b043e0

I found four bugs. The first loses a plan, and the last two are small. None is in the capacities, forecasts,
cards, changeovers or slow sellers.

### What I tried

All of it was on the built site in Chromium.

- 120 generated shops, against a model of my own: both profit totals, the slow sellers and their order,
  "Separates", required products, Undo, and each changeover's fit, rows and single better moves. All agreed.
- 35 odd CSV files, seven hand-edited backups, a saved plan cut short, and figures typed in three languages.
- Double clicks, keys behind a dialog, Undo in mid-drag, and a second tab that edits, deletes or replaces
  what the first has open.
- 300 products on 30 shelves, where each step took under a second, and the printouts ran to many pages.
  With 100 tiny products of 99 rows on each of three ten-meter shelves, opening the backup and proposing a
  changeover each took about 8 s.

I didn't try a crash, full storage, paper or another browser.

### Bugs

1. **A replaced plan can be lost for good, though the page promised that Undo would bring it back.**
   - Input: with a plan of your own, choose Plan, then "Load the example shop". It says "Undo can bring it
     back until you leave this page". Press Replace, and stay on the page. Then either open a second tab and
     give Poster one row fewer there, or make 200 changes in the first tab, as by pressing `+` and `-` in turn.
   - Right answer: Undo brings your plan back, since you replaced it on that promise. Or else the question
     says what will end it. README.md gives no limit either: "Ctrl+Z or ⌘Z undoes any change to the plan".
   - What it did: after the second tab's change, Undo was disabled. After 200 changes, it stopped at the
     example shop, though after 199 it still worked. There was no warning, and no way back to the plan.

2. **An import drops the apostrophe from a name such as `'66 World Cup mug`, and so misses that product.**
   - Input: a product of that name sells 2 a day, and is on a shelf that holds 3. Import a file with the nine
     needed columns and the line `'66 World Cup mug,10,10,10,4,20,20,20,20`, as a till would write it.
   - Right answer: it now sells 20, and gets a sell-out warning, since "an import matches products by name".
     README.md only has an import take off the ' that a download puts on.
   - What it did: it said "Added 1 product, and updated 0", and put `66 World Cup mug` in the stockroom. The
     shelved mug still sold 2, with "Selling out" at "0 of 1", and the profit off sale became £80.00. A set
     called `'80s` likewise comes in as `80s`. The page's own download reads back correctly.

3. **A file is refused if two columns that would be ignored have the same heading.**
   - Input: the nine needed columns and then `notes,notes`, with the line `Mug,10,10,10,4,1,1,1,1,a,b`.
   - Right answer: Mug is imported, since README.md says "Any other column is ignored".
   - What it did: "Nothing was changed. two columns have the same name, on line 1". It doesn't say which.

4. **The warning about an unreadable plan calls the example shop "an earlier one".**
   - Input: in a new browser, make the saved plan `{"shop":{"name":"My shop"`, and load the page. Open Shop
     settings and press Save with nothing changed, or select Jigsaw, which has one row, and press `-`.
   - Right answer: it still says "so this is the example shop", since there's no earlier plan.
   - What it did: it said "The saved plan couldn’t be read, so this is an earlier one", until a reload.

### For the owner to decide

README.md names each of these. I saw them all, and each could hurt.

- **Should an unreadable plan stay within reach after a change?** One more row on the example shop, even if
  it's undone, ends the warning and its download for good. So does "Start an empty shop", which doesn't ask
  first. The text is still in the browser's storage, but the page no longer offers it.
- **Should a changeover look further before it gives up?** Four shelves are each 10 cm wide, as is every
  product. A has a kept Pen and a 25 cm Vase, B has a 15 cm Jar, and C has a 10 cm Cup. D is empty. Their
  headrooms are 30, 30, 20 and 10 cm. Moving those three along one shelf each makes everything fit, but it
  offers nothing, and advises sending a product to the stockroom or clearing a mark.
- **Should a backup with two products of one name be refused?** It opens without a word, and an import then
  leaves the second with its old sales. It takes a backup that was edited by hand.
- **Is it acceptable that two tabs can lose a change?** With clicks at the same instant, half of 20 changes
  were lost without a word. With 20 ms between them none was, so one person is unlikely to meet it.
- **Should a required product be listed as a slow seller?** It isn't, which follows SPEC.md. This is still
  README.md's open question.

## 2027-01-08, a second review, of commit 91deef9

I found three more bugs. None is in the calculations. The code hasn't changed since the review above, so
its four bugs and its questions stand, and I didn't try them again.

### What I tried

I looked where that review didn't, on the built site in Chromium. Apart from the bugs below, it held up.

- Touch, emulated at the sizes of a phone and a tablet. Dragging on shelves of up to ten meters.
- Killing the browser straight after a change, full and blocked storage, a frozen tab, Back to a page that
  another tab had changed, and a changeover whose code can't be fetched.
- Printing to PDF, on a wide screen and on a phone in dark mode. The strips, the restocking list and a
  changeover each had all of 300 products. On A5, though not on A4, a name of 62 characters with no space
  pushed the restocking list's last columns off the page.
- 210 random drags, keyboard moves, edits, cards and undos. After each one, the shelves, warnings and totals
  matched those of a newly opened tab.
- 19 odd entries in the product form, 22 odd CSV files, and 25 odd names through a download and an import.
- Imports of up to 10,000 products, after which no step took over 5 s.

I didn't try a real phone, paper or another browser.

### Bugs

1. **On a touch screen, a swipe to scroll can move a product to another shelf.**
   - Input: open the example shop on a touch screen of 390 by 800 pixels, and mark Glass vase "Keep here".
     Flick upward by 150 pixels, without resting, from the bare wall just above the left vase. The spot is
     the top left 32 by 32 pixels of the product's space. Every shelved product has one, and together they
     cover about 5% of that fixture's drawing.
   - Right answer: the page scrolls and the plan stays as it is, as it does for a flick from the vase's
     middle. Nothing is drawn on that spot to say that it's different.
   - What it did: it didn't scroll. It moved Glass vase to Toys, within toddlers' reach, ended its "Keep here"
     mark, pushed Jigsaw off the end, and saved that. Undo is the only way back to the plan as it was.
     A tablet's size is no different. A tap on that spot doesn't select the vase either. The vase vanishes,
     and a tap on Cave bear, to select that, then moves the vase to Toys.

2. **After a save has failed, Undo erases what another tab has saved since.**
   - Input: give Poster one row fewer in the example shop, and open a second tab. Fill the site's local
     storage under other keys. In the first tab, import one new product, which it says it couldn't save. In
     the second, add a row each to Cave bear and Bronze cat. Those are saved, since they take no more room.
     Then press Undo once in the first tab. An import of 22,000 products does as well as filling the storage.
   - Right answer: both still have 3 rows. When no save has failed, another tab's change ends Undo so that
     this can't happen. README.md only allows a loss "if two tabs save within a few milliseconds".
   - What it did: both went back to 2 rows, in storage and in the second tab, whose Undo was then disabled.
     Neither tab said that anything was lost.

3. **The chosen kind of day doesn't outlast a crash.**
   - Input: in the example shop, choose Exhibition opening, and then give Poster one row fewer. Kill Chromium
     3 s later, and open the page again.
   - Right answer: Exhibition opening, with 6 of 18 selling out and £287.05 missed. A reload keeps the day,
     and README.md says "Each change is saved at once, and outlasts a crash of the browser".
   - What it did: Poster's change was kept, but the day was Weekend, with 2 of 18 and £24.10. After 10 s the
     day was kept too. But after 25 changes to a shop of 300 products, it was lost even 20 s later.

### For the owner to decide

- **Should Escape on a changeover's proposal ask first?** Tick Giants mug and Amber globe, propose, and press
  Escape. It closes at once and the ticks are gone, though Back keeps them, and Escape on the form asks.
  With a whole exhibition ticked, that's a lot to do again.
