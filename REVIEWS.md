# Reviews

## 2027-01-09, at e762b52

One bug was found, in Undo. None was found in the plan, the order or the sheet.

### What was tried

All of it was on the built page, in Chromium.

- 400 random exams with bottles, jars and picked flasks, which made 14,396 solutions. Each recipe,
  each total and the number of solutions that can't be made agreed with a separate model of
  README.md's rules, in exact fractions. 480 random choices of source held, and the sheet followed
  them after a reload.
- Picks that are set aside, forgotten and undone, and picking in four other languages.
- Odd numbers, currencies and titles, double clicks, Escape in nested editors, and 105 changes
  followed by Undo.
- A file that's opened twice, cut short or starts with a byte order mark, an exam that can't be
  read, starting over, two tabs, and full storage.
- Printing in dark mode, and an order of 300 lines to PDF. With 1,063 solutions, no click took more
  than two seconds.

### Bugs

**1. After a save has failed for lack of room, Undo erases what another tab has saved since.**

Input:

1. Open the sample in tabs A and B. In A, set Students to 11.
2. Fill the site's storage, as another page at the same address could. In the console:
   `for (let n = 1 << 22, i = 0; n > 8; ) try { localStorage.setItem("j" + i++, "x".repeat(n)) } catch { n >>= 1 }`
3. In A, change the title to "Practice practical for the national team, second round". A says that
   its changes couldn't be saved.
4. Make room again, by removing those keys.
5. In B, set Students to 30, and add a task. Both are saved.
6. In A, press Undo.

The right answer: B's 30 students and its task stay. README.md says that Undo goes back "until you
reload or edit in another tab". Without step 2, A's Undo is disabled at step 5, and nothing is lost.

What the page did: A's Undo stayed enabled. Pressing it put both tabs, and the saved exam, back to
11 students and the sample's 6 tasks. Neither tab warned of it, and B's own Undo was disabled, so
B's work was gone for good. B's 30 students are lost in the same way if step 4 is left out.

### For the owner to decide

Each of these was seen, and none breaks a written rule.

- **A tab can stay unable to save.** After step 5 above, A still shows 11 students. Each further
  change in A "couldn't be saved", though there's room, and a reload drops them all. Nothing says
  that another tab is the reason.
- **A small mass can be almost 5% off, with no warning.** With a smallest weighing of 0.01 g, 100 mL
  of 0.105 g/L says "Weigh 0.011 g", for an exact 0.0105 g. That's within the proved half a
  milligram. An aliquot gets a warning as soon as it could be 0.5% off.
- **A solution with a bottle's strength can't be diluted, unless it's weighed.** Take a 1 mol/L
  stock that's in store, a 0.1 mol/L stock that isn't, and portions of 0.1 and 0.01 mol/L. Choose to
  make the 0.1 from the 1. The 0.01 has no choice of source, so the order still buys a bottle of 0.1
  for its 10 mL.
- **Dilutions counts the pipette's rinse as left over.** In the sample, pick 250 mL for Ascorbic
  acid, 0.005 mol/L. Its intermediate shows "Dilutions 75" and "Left over 25", while the sheet says
  that the dilutions take 80 mL. Only 20 mL is really spare.
- **A jar's size of "1.000" is read as 1 g,** as README.md says, though a price or a volume that's
  written that way is refused. A coach who means a kilogram of the sample's citric acid, and weighs
  from it, orders 22 jars for €101.20.
- **The bin on a bottle's or a jar's row deletes the whole chemical,** if no task uses it. The one
  on citric acid's jar took its bottle too. Undo brings both back.
- **One click ends the offer to download an exam that can't be read.** The warning says so, but Undo
  doesn't bring it back, though the browser still has the text.

## 2027-01-09, second review, at 087c20f

One small bug was found, in how the order is shown. No wrong figure or lost work was found. The code
hasn't changed since the review above, so its bug in Undo is still open.

### What was tried

All of it was on the built page, in headless Chromium, and in places that the first review left.

- 7,242 random clicks and entries, in every tab and editor. None stopped the page. At 542 points,
  what it showed was the same as a fresh load of the saved exam.
- The ticket's "an exam with no pick keeps its plan", against a build of a14ab4b, on 2,400 random
  chemicals. 47 changed, and each had had the oddity that the ticket drops. None has it now.
- The keyboard: Ctrl+Z in fields and behind an editor, tabbing through the shelf, and arrows in the
  source and flask fields. A new chemical and a new item from inside a task's editor.
- Back, after another tab has saved, with and without the browser's page cache. A pick, a deletion
  and starting over in another tab while an editor is open. Storage that's denied outright.
- Files with a repeated id, ids such as `__proto__`, too many decimal places, odd flasks, or one
  exam inside or after another. Quotes and formulas in the CSV, and odd titles as file names.
- The order in five currencies, in windows from 820 to 1920 pixels wide and in its print layout, and
  the editors on a phone.

### Bugs

**1. The Order tab cuts digits off prices and costs, in windows of ordinary size.**

Input: open the sample in a window 1280 pixels wide. On Shelf, set Currency to IDR, and the price of
Hydrogen peroxide to 149300. Go to Order.

The right answer: that line has a price of IDR 149,300.00 and a cost of IDR 298,600.00. SPEC.md asks
for a priced order, and these are everyday prices in rupiah.

What the page did: it showed "IDR 149,3…" and "IDR 298,60…", which could be read as about 149 and
298.60. Hovering shows no more, and the columns can't be widened. With all the sample's prices
converted, 38 cells are cut in rupiah and 23 in forints. At 1366 pixels, it's 22 and 1. At 1180,
just setting the sample's currency to CHF is enough, and CHF 16.40 shows as "CHF 16…". The totals
are shown in full, and so is every cell in the print layout.

### For the owner to decide

Each of these was seen, and none breaks a written rule.

- **A source can't be put back to automatic, and nothing shows that it was chosen.** In the sample,
  choose the jar for Citric acid, 0.1 mol/L, and then its 0.5 mol/L stock again. Add a 0.1 mol/L
  bottle, with 1000 mL in store. The order still buys the 0.5, for a total of €289.50. A coach who
  hadn't tried the jar gets the bottle that's in store, and €279.30.
- **A pick on a stock that's now poured out can't be forgotten.** Pick 500 mL for the iodine, and
  change its bottle to 0.005 mol/L. The note that the pick is set aside stays, with no field in
  which to choose Automatic.
- **A very long title stopped both downloads.** With 185 characters of Russian, or 300 of English,
  "Save to a file" and "Download CSV" gave no file, and the page said nothing. The file is named
  after the whole title. This was on Linux, and a browser with a window may ask for another name.
- **A misspelled field in a file is ignored.** A file that's edited by hand to say `"student": 20`
  opens with 12 students, and no warning.
- **A bottle's fields are too narrow on a phone.** At 360 pixels, the chemical's editor shows a
  strength of 0.00125 as "0.00…", and a size of 2500 mL as "2500…".
