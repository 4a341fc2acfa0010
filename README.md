# Practical Exam Supply List

This page is for the coaches of a chemistry practical. You pick the tasks, and enter the students
and the sittings. It adds up their solutions, works back through the dilutions to bottles of stock
and jars of solid, and gives you a priced order and a preparation sheet to print. It takes the
solutions to be harmless, and knows nothing of hazards or shelf life.

## Getting started

The page has no server. It's written in Stet, whose pages are experimental, and has been tried only
in Chromium. Run `stet run --watch`, which needs Node 22.15 or later, and open
http://127.0.0.1:8080. To put it on a site, run `stet release`, which writes it to site/dist.

### From the sample to a printed order and sheet

A first visit opens a sample exam, whose prices are made up. It has 12 students over 2 sittings,
and "To order" shows €289.50.

1. On **Tasks**, tick "Hardness of tap water". In the side panel, set Students to 16 and press
   Enter. The total is now €968.20.
2. Set Sittings to 4. The panel says "4 benches at once. Each task has 16 attempts and 4 repeats."
   Fewer benches need less glassware, so the total falls to €332.50.
3. On **Shelf**, set the price of EDTA to 12. The total is €329.90.
4. On **Dilutions**, find EDTA. Its 0.01 mol/L solution fills "1 × 2000 mL + 1 × 250 mL". Of that,
   1600 mL is for attempts, 160 for rinsing and 400 for repeats, and 90 is left over.
5. On **Order**, the line for "EDTA, 0.1 mol/L" needs 230 mL, and buys "1 × 500 mL bottle" for
   €12.00. Press Print, or Download CSV for your supplier.
6. On **Preparation**, EDTA's recipe begins "Measure 200 mL of the 0.1 mol/L stock into a 2000 mL
   flask, and add water to the mark." The sheet ends with what goes on each bench. Press Print.

### Making it your own

Write your own tasks on Tasks, with what one student needs. Put your supplier's bottles, jars and
packs on Shelf, with what's in your store. A jar is added, changed and removed in its chemical's
editor. The bin on any of a chemical's rows deletes the whole chemical, unless a task uses it. The
side panel has the allowances, your sizes of flask and your balance's smallest weighing.

A number field that refuses an entry gives its range and its decimal places. A field for whole
numbers takes commas between the thousands. Elsewhere a comma is a decimal mark, but "1,250" could
be read both ways and is refused. So is "1.250" as a price, a volume or a purity. As a mass that's
1.25 g, so write a kilogram as 1000.

The order shows every name and figure whole, on paper and from 360 pixels wide up, and stacks its
lines where there's no room for a table. It needs no sideways scrolling while its total is under a
billion. On a phone, though, a bottle's fields in the editor can cut a long number short. On
Dilutions, a chain of more than 20 dilutions goes on in another tree below.

### Keeping your work

Your exam is kept in the browser, and can be saved to a file for a colleague. Files are named after
the title, and a very long one, such as 240 letters, can stop them from downloading, with no
warning. If you edit a file by hand, a field that you misspell is ignored, also with no warning.

Undo goes back 100 changes, until you reload or edit in another tab. Escape asks before it closes an
editor in which anything has changed, and declining keeps all that you've typed. Cancel never asks.
The browser asks before you leave an open editor, a field that you're typing in, or changes that
aren't stored.

If another tab changes an entry that you're editing, Save tells you before it replaces that. If
another tab saves while this one has changes that it had no room to store, this one says so, and
stores nothing more until you reload, which shows the other's version. Until then you can still
change its own version, undo, and save it to a file.

If the browser's exam can't be read, the page shows the sample and a warning, whose button downloads
the text exactly as it was kept. The warning goes at your first change, and Undo doesn't bring it
back.

## How it counts

### What the students need

- Students are either divided evenly between the sittings, or all come to each one. Every student
  makes one attempt at every picked task in each sitting that they come to.
- All the tasks are on the bench at once, each with its own glassware. Glassware is counted for each
  bench of the fullest sitting, and consumables for every attempt and repeat.
- Repeats are a percentage of the attempts, rounded up. They use solutions too, but no second rinse.
- A portion that's measured by burette or pipette gets one rinse per attempt.
- Portions of one chemical at one strength are pooled into one solution.
- A chemical or an item is known by its name, whatever its case, its spacing and any characters that
  can't be seen. Two different names aren't pooled. If a saved exam repeats a name, the later entry
  gets a number, as in "Acid (2)", and you're told before such a file is opened.

### Where a solution comes from

A chemical can have stocks, which are solutions sold in one size of bottle for each strength, and
one jar of solid. A stock or a solution is *in reach* if it's strong enough, and the step from it is
no steeper than your steepest dilution. On Automatic, a solution comes from the first of these
that's possible, whatever is in store.

1. It comes from the weakest stock in reach, and is poured out as supplied if that has its strength.
2. It's weighed from the jar. That's possible if it's no stronger than the jar dissolves to, and
   your largest flask would take at least the smallest weighing, before rounding. The jar is ignored
   if even the strength that it dissolves to can't be weighed.
3. It comes from the strongest solution in reach that's being made anyway. The exception is a
   chemical whose jar is missing or ignored. There, an intermediate that's the strongest source in
   reach of two or more solutions is made for them.
4. It comes from an intermediate, which gets its own source in the same way. Intermediates go up in
   tenfold steps, but a step that would cross the strength that the jar dissolves to stops there.
   One that your steepest dilution lets you skip isn't made, unless you choose it.

If none is possible, the page reports the solution with the reason, and the order has no CSV.

On Dilutions you can choose the source of any solution that has several. They are the stocks and the
stronger solutions in reach, and the jar if the solution can be weighed. A solution that has a
stock's strength can't be a source unless it's weighed, so its dilutions go back to that stock, even
if you make it from a stronger one.

Once you've chosen, the field stays and shows your choice, even if Automatic would give the same.
While a choice can't be used, a note says that it's set aside, and the solution is made as on
Automatic until it can. Choosing Automatic forgets that one choice, and changes nothing else.

### Flasks

- A solution is made for its students and for the dilutions that are drawn from it. If it's diluted
  further, it has one pipette's rinse on top. That rinse is in the volume that the sheet gives for
  its dilutions, and in the diagram's share for "Dilutions", but not in the figures on the branches.
- On Automatic, it's made in the smallest flask that holds it. Past the largest, it fills that as
  often as it can, and the rest goes in the smallest that holds the rest.
- A flask is too small if, before rounding, its mass would be under the smallest weighing, or its
  aliquot would be under 1 mL and you have a larger flask. Automatic passes over it. The sheet warns
  you if an aliquot is still under 1 mL.
- On Dilutions you can pick a size for any solution that's made in flasks, intermediates included.
  It then fills that size alone, in as few flasks as will do. A pick never changes a source.
- A pick belongs to one strength of one chemical, and stays through every other change, even while
  the solution isn't being made. Choosing Automatic forgets it.
- A pick is set aside while its size is too small or off the shelf, or the solution is poured out as
  supplied. A note says why, and the solution is made as on Automatic until the pick can be used. A
  solution that's poured out has no field for its flask, so its pick can't be forgotten meanwhile.

### Weighing

- Each flask is weighed for separately, and counts as water in full. A liter takes the strength
  times the molar mass for mol/L, the strength for g/L, and ten times the strength for %. That's
  divided by the purity, and rounded to the milligram, with halves going up.
- With a smallest weighing of 0.01 g, that rounding can put a mass almost 5% off, with no warning.
- What a jar dissolves to limits the strength on the label. At just that strength, a mass that's
  rounded up is still weighed.

### What's bought

- The order has whole bottles, jars and packs for what's needed, less what's in store.
- A stock that's measured into any flask needs one pipette's rinse on top of all that's drawn from
  it, however many flasks or bottles that is. The order and the sheet's Gather list include that
  rinse, and say so. A stock that's only poured out has none.
- A jar needs the sum of the rounded masses, and has no rinse. The order, its CSV and Gather name it
  with its purity and, only in mol/L, its molar mass, as in "Citric acid, solid (100% pure, 210.14
  g/mol)".
- Water has no price, and units and currencies are never converted.
- There's no limit on portions. If the figures are too large to work out, as a total over about
  92,233 trillion or a mass over about 9 billion tonnes is, the page says so, and has no plan, order
  or sheet until you change the exam to fit.

## What's proved, and what's only tested

To check it all, run `stet prove --thorough` and `stet test --thorough --scripts`.

### What's proved

These hold of the figures that the page works out, for every exam that has a plan.

The solutions have the guarantees below, which site/src/rules/guarantees.stet lists in this order.

- **Matching solutions are pooled.** Each strength of a chemical is made just once, and no two
  chemicals have the same name.
- **There's enough** for every attempt, rinse, repeat and dilution. What's kept back is just the
  dilutions and their rinse, and the rest serves the students.
- **Little is wasted.** Nothing is made unless it's needed. A stock is poured out exactly, and any
  other solution has less than your largest flask left over. Its shares on Dilutions add up to
  what's made, and "Left over" is just what nobody needs.
- **Nothing is prepared from a weaker stock.** A source is a stock in reach, the jar, or a stronger
  solution in reach that's made too.
- **A solution is left unmade only if it's too strong,** which means stronger than every stock, and
  than all that can be weighed.
- **The source is your choice, or else the best,** as far as steps 1 and 2 above. Going back to
  Automatic leaves the exam as if you had never chosen.
- **A flask pick never changes a source,** or any other pick.
- **The flasks are your pick, or else the smallest that will do.** They're all on the shelf, and the
  last one is needed. On Automatic, no smaller one could take its place. A pick is set aside only
  for a reason under "Flasks".
- **The dilutions come out right.** Each aliquot is within 0.005 mL of what c₁V₁ = c₂V₂ gives, and
  none is under 1 mL if you have a larger flask.
- **The weighings come out right.** Each mass is worked out and rounded as under "Weighing", for a
  strength that the jar dissolves to. It's at least the smallest weighing, both before and after
  it's rounded.

The other claims are beside their code, in site/src/rules, order and sheet.

- **Each purchase is just enough.** With the store it covers the need under "What's bought", and one
  bottle, jar or pack fewer wouldn't. Glassware and consumables are counted by their rules, and no
  bench goes without.
- **Costs are right to the cent,** unless they're reported as too large.
- **The order has one line for each bottle, jar and item that's used,** even if the store covers it,
  with the plan's name, number to buy, price and cost. Its lines add up to the total, and so do the
  CSV's, which are those with something to buy. There's no CSV while a solution can't be made.
- **The sheet has every solution that's asked for and can be made,** once, and after its source.
  Gather has each bottle and jar that's used, once, and the flasks that the recipes fill. A recipe
  has a sentence for each size of flask, one for any dilutions, and a warning just if an aliquot is
  under 1 mL.
- **No task refers to something that isn't on the shelf,** and no two items have the same name.
  Saving or deleting one entry leaves the others as they were, and a save is refused if the entry
  has changed from the version that it's meant to replace.

### What isn't proved

The proofs rely on a check that's made each time an exam is read, from a file or from the browser.
Each number has to be in its range, no task may refer to something that isn't on the shelf, no
stock's strength may come twice, and a jar in mol/L needs a molar mass. An exam that fails is
refused, and a repeated name is numbered.

Nothing shows that the plan takes the fewest steps or flasks. All the rest is only tested:

- Steps 3 and 4 of where a solution comes from are tested against a slow model and on random exams.
  That the flasks before the last are your largest is tested too.
- All that's shown, printed or downloaded is tested, including the sheet's water and benches, and
  the order's needs, stores and sizes. Page tests compare it with two exams that were worked out by
  hand in site/src/helpers.tests, and follow the example above.
- site/src/rehearsal.tests tests that the printed words are enough to work from. For 64 random
  exams, it buys what the order lists, follows the sheet and serves the students.
- The order's layout is tested at eight widths and on paper, with long names and figures.
- Whether two names are the same is tested on names that are spelled at random.
- site/src/saving.tests tests that a tab never replaces what another has saved, whichever saves
  fail. The claims in site/src/app.stet say only that one function does all the saving, and that
  the tab looks for other tabs' saves first.
- Page tests cover the fields for sources and flasks, the editors and which version they replace,
  typed numbers, Undo, files, older and unreadable exams, asking before you leave, "too large" and
  a phone's screen.
- Random use tests that the page never stops with an error. One solution's volume could still pass
  64 bits, but that takes over a billion portions, which is more than a browser can read.

## Stet's parts

The page uses the look, icons, extra/data_table, extra/undo, uploads' file button, and the dialog,
toasts, tabs, menus, tooltips and shortcuts widgets. It leaves four parts that might seem to fit.

- **extra/tree_view** draws rows to fold, but the dilutions are a diagram that's read all at once.
- **widgets/combobox** is for long lists, and a plain select handles a shelf's few dozen entries.
- **extra/data_table's grid** has a cell cursor, but the shelf edits just two columns in place, and
  plain fields are easier to find.
- **dialog.confirm** isn't used for an editor's question, since repeated presses of Escape would
  reach the editor too, which would ask again.
