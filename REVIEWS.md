# Reviews

## 2027-01-08, of commit 6b043e0

I found four bugs. The first loses a plan, and the last two are small. None is in the capacities, forecasts,
cards, changeovers or slow sellers.

### What I tried

All of it was on the built site in Chromium.

- 120 generated shops, against a model of my own: both profit totals, the slow sellers and their order,
  "Separates", required products, Undo, and each changeover's fit, rows and single better moves. All agreed.
- 35 odd CSV files, seven hand-edited backups, a saved plan cut short, and figures typed in three languages.
- Double clicks, keys behind a dialog, Undo in mid-drag, and a second tab that edits, deletes or replaces
  what the first has open.
- 300 products on 30 shelves, where each step took under a second, and the printouts ran to many pages.
  With 100 tiny products of 99 rows on each of three ten-meter shelves, opening the backup and proposing a
  changeover each took about 8 s.

I didn't try a crash, full storage, paper or another browser.

### Bugs

1. **A replaced plan can be lost for good, though the page promised that Undo would bring it back.**
   - Input: with a plan of your own, choose Plan, then "Load the example shop". It says "Undo can bring it
     back until you leave this page". Press Replace, and stay on the page. Then either open a second tab and
     give Poster one row fewer there, or make 200 changes in the first tab, as by pressing `+` and `-` in turn.
   - Right answer: Undo brings your plan back, since you replaced it on that promise. Or else the question
     says what will end it. README.md gives no limit either: "Ctrl+Z or ⌘Z undoes any change to the plan".
   - What it did: after the second tab's change, Undo was disabled. After 200 changes, it stopped at the
     example shop, though after 199 it still worked. There was no warning, and no way back to the plan.

2. **An import drops the apostrophe from a name such as `'66 World Cup mug`, and so misses that product.**
   - Input: a product of that name sells 2 a day, and is on a shelf that holds 3. Import a file with the nine
     needed columns and the line `'66 World Cup mug,10,10,10,4,20,20,20,20`, as a till would write it.
   - Right answer: it now sells 20, and gets a sell-out warning, since "an import matches products by name".
     README.md only has an import take off the ' that a download puts on.
   - What it did: it said "Added 1 product, and updated 0", and put `66 World Cup mug` in the stockroom. The
     shelved mug still sold 2, with "Selling out" at "0 of 1", and the profit off sale became £80.00. A set
     called `'80s` likewise comes in as `80s`. The page's own download reads back correctly.

3. **A file is refused if two columns that would be ignored have the same heading.**
   - Input: the nine needed columns and then `notes,notes`, with the line `Mug,10,10,10,4,1,1,1,1,a,b`.
   - Right answer: Mug is imported, since README.md says "Any other column is ignored".
   - What it did: "Nothing was changed. two columns have the same name, on line 1". It doesn't say which.

4. **The warning about an unreadable plan calls the example shop "an earlier one".**
   - Input: in a new browser, make the saved plan `{"shop":{"name":"My shop"`, and load the page. Open Shop
     settings and press Save with nothing changed, or select Jigsaw, which has one row, and press `-`.
   - Right answer: it still says "so this is the example shop", since there's no earlier plan.
   - What it did: it said "The saved plan couldn’t be read, so this is an earlier one", until a reload.

### For the owner to decide

README.md names each of these. I saw them all, and each could hurt.

- **Should an unreadable plan stay within reach after a change?** One more row on the example shop, even if
  it's undone, ends the warning and its download for good. So does "Start an empty shop", which doesn't ask
  first. The text is still in the browser's storage, but the page no longer offers it.
- **Should a changeover look further before it gives up?** Four shelves are each 10 cm wide, as is every
  product. A has a kept Pen and a 25 cm Vase, B has a 15 cm Jar, and C has a 10 cm Cup. D is empty. Their
  headrooms are 30, 30, 20 and 10 cm. Moving those three along one shelf each makes everything fit, but it
  offers nothing, and advises sending a product to the stockroom or clearing a mark.
- **Should a backup with two products of one name be refused?** It opens without a word, and an import then
  leaves the second with its old sales. It takes a backup that was edited by hand.
- **Is it acceptable that two tabs can lose a change?** With clicks at the same instant, half of 20 changes
  were lost without a word. With 20 ms between them none was, so one person is unlikely to meet it.
- **Should a required product be listed as a slow seller?** It isn't, which follows SPEC.md. This is still
  README.md's open question.
