# Reviews

## 2027-01-09, at e762b52

One bug was found, in Undo. None was found in the plan, the order or the sheet.

### What was tried

All of it was on the built page, in Chromium.

- 400 random exams with bottles, jars and picked flasks, which made 14,396 solutions. Each recipe,
  each total and the number of solutions that can't be made agreed with a separate model of
  README.md's rules, in exact fractions. 480 random choices of source held, and the sheet followed
  them after a reload.
- Picks that are set aside, forgotten and undone, and picking in four other languages.
- Odd numbers, currencies and titles, double clicks, Escape in nested editors, and 105 changes
  followed by Undo.
- A file that's opened twice, cut short or starts with a byte order mark, an exam that can't be
  read, starting over, two tabs, and full storage.
- Printing in dark mode, and an order of 300 lines to PDF. With 1,063 solutions, no click took more
  than two seconds.

### Bugs

**1. After a save has failed for lack of room, Undo erases what another tab has saved since.**

Input:

1. Open the sample in tabs A and B. In A, set Students to 11.
2. Fill the site's storage, as another page at the same address could. In the console:
   `for (let n = 1 << 22, i = 0; n > 8; ) try { localStorage.setItem("j" + i++, "x".repeat(n)) } catch { n >>= 1 }`
3. In A, change the title to "Practice practical for the national team, second round". A says that
   its changes couldn't be saved.
4. Make room again, by removing those keys.
5. In B, set Students to 30, and add a task. Both are saved.
6. In A, press Undo.

The right answer: B's 30 students and its task stay. README.md says that Undo goes back "until you
reload or edit in another tab". Without step 2, A's Undo is disabled at step 5, and nothing is lost.

What the page did: A's Undo stayed enabled. Pressing it put both tabs, and the saved exam, back to
11 students and the sample's 6 tasks. Neither tab warned of it, and B's own Undo was disabled, so
B's work was gone for good. B's 30 students are lost in the same way if step 4 is left out.

### For the owner to decide

Each of these was seen, and none breaks a written rule.

- **A tab can stay unable to save.** After step 5 above, A still shows 11 students. Each further
  change in A "couldn't be saved", though there's room, and a reload drops them all. Nothing says
  that another tab is the reason.
- **A small mass can be almost 5% off, with no warning.** With a smallest weighing of 0.01 g, 100 mL
  of 0.105 g/L says "Weigh 0.011 g", for an exact 0.0105 g. That's within the proved half a
  milligram. An aliquot gets a warning as soon as it could be 0.5% off.
- **A solution with a bottle's strength can't be diluted, unless it's weighed.** Take a 1 mol/L
  stock that's in store, a 0.1 mol/L stock that isn't, and portions of 0.1 and 0.01 mol/L. Choose to
  make the 0.1 from the 1. The 0.01 has no choice of source, so the order still buys a bottle of 0.1
  for its 10 mL.
- **Dilutions counts the pipette's rinse as left over.** In the sample, pick 250 mL for Ascorbic
  acid, 0.005 mol/L. Its intermediate shows "Dilutions 75" and "Left over 25", while the sheet says
  that the dilutions take 80 mL. Only 20 mL is really spare.
- **A jar's size of "1.000" is read as 1 g,** as README.md says, though a price or a volume that's
  written that way is refused. A coach who means a kilogram of the sample's citric acid, and weighs
  from it, orders 22 jars for €101.20.
- **The bin on a bottle's or a jar's row deletes the whole chemical,** if no task uses it. The one
  on citric acid's jar took its bottle too. Undo brings both back.
- **One click ends the offer to download an exam that can't be read.** The warning says so, but Undo
  doesn't bring it back, though the browser still has the text.
