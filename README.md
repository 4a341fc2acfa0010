# Practical Exam Supply List

A page for the coaches of a chemistry practical. Pick the tasks, enter the students and the
sittings, and it pools the solutions, works back through the dilutions to stock bottles and jars of
solid, and gives you a priced order and a preparation sheet to print.

It's written in Stet, whose pages are experimental, and has been tried only in Chromium. It has no
server. Your exam is kept in the browser, and can be saved to a file for a colleague.

    stet run --watch    # serves it at http://127.0.0.1:8080, and needs Node 22.15 or later
    stet release        # writes the site to site/dist

## Using it

It opens on a sample exam, whose prices are made up. The side panel has the students, the sittings,
the allowances, the sizes of flask that you own and your balance's smallest weighing. Undo goes back
100 changes, until you reload or edit in another tab. If another tab changes an entry that you're
editing, Save tells you before it replaces that. The browser asks before you leave an open editor, a
field that you're typing in, or changes that it had no room to store. Escape asks before it closes
an editor in which anything has changed, and declining keeps all that you've typed. Cancel never
asks.

If another tab saves while this one has changes that it couldn't store, this one says so, and stores
nothing more until you reload, which shows the other's version. Until then it keeps its own on
screen, which you can change, undo and save to a file.

A number field that refuses an entry gives its range, and says whether it takes whole numbers or how
many decimal places. Wherever decimals are taken, a comma is a decimal mark, but "1,250" could be
read both ways and is refused. So is "1.250" as a price, a volume or a purity, which have only two
places. As a mass it's 1.25 g. A whole number may have commas between its thousands.

- **Tasks** is where you tick the tasks, or write your own with what one student needs.
- **Dilutions** draws each bottle and jar with the solutions that come from it, and shows where each
  milliliter goes. If a solution could be made from several things, you can choose. You can pick its
  flask too. A chain of more than 20 dilutions goes on in another tree below.
- **Order** has the bottles, jars and packs to buy, to print or to download as CSV. Every name and
  figure shows whole, from 360 pixels wide up and on paper. While the total is under a billion, that
  takes no sideways scrolling. Where there's no room for a table, each line's figures are stacked.
- **Preparation** has the recipes in the order to make them, and what goes on each bench.
- **Shelf** has your supplier's bottles, jars, packs and prices, and what's already in your store. A
  jar is added, changed and removed in its chemical's editor.

## How it counts

The brief leaves these open, so they're decisions.

- Students are either divided evenly between the sittings, or all come to each one. Every student
  does every picked task, and all the tasks are on the bench at once, each with its own glassware.
- Repeats are a percentage of the attempts, rounded up to whole ones. A repeat uses solutions and
  consumables, but no more glassware and no second rinse.
- Each portion that's measured by burette or pipette gets one rinse per attempt. A solution that's
  made in a flask and then diluted further has one pipette's rinse to spare. The volume that the
  sheet says to keep back, or that an intermediate's dilutions take, includes that rinse. So does
  its share for "Dilutions" in the diagram, though the figures on the branches don't.
- A stock that's measured into any flask needs one pipette's rinse on top of all that's drawn from
  it, however many flasks or bottles that is. One that's only poured out as supplied gets none. The
  order and Gather include that rinse, and say so if there is one. The store can cover it.
- On Automatic, a solution is made in the smallest flask that holds it. Past the largest, it fills
  that as often as it can, and the rest goes in the smallest that holds the rest. A larger flask is
  used if the aliquot would be under 1 mL, and the sheet warns you if there isn't one.
- A solution comes from the weakest stock that's strong enough, and is used as supplied if that has
  its strength. If there's none, or the step would be steeper than your limit, it's weighed from the
  jar. Failing that, it comes from a stronger solution that's being made anyway, or else from an
  intermediate, which gets its own source in the same way. Those go up in tenfold steps, and one
  that the limit lets you skip isn't made. What's in store doesn't decide which source is used.
- With or without a jar, a stronger solution in reach that's being made anyway comes before an
  intermediate that would be made for one solution alone. An intermediate that's the strongest
  source in reach of two or more solutions is made for them, if the chemical has no jar or its jar
  is ignored. With a jar, it's made only if you chose it, or a solution can't come from anything
  that's being made anyway.
- Stocks are solutions, with one size of bottle for each strength. Water has no price, and units and
  currencies are never converted.
- A chemical or an item is known by its name, whatever its case, its spacing and any characters that
  can't be seen. If a file or the browser's exam repeats a name, the later entry gets a number, as
  in "Acid (2)", and you're told before the file is opened. Two different names for one substance
  aren't pooled.
- There's no limit on portions. If the figures are too large to work out, as a total over about
  92,233 trillion or a solid's mass over about 9 billion tonnes is, the page says so in place of the
  plan, and has no order or sheet. You can still change the exam, and the plan comes back once it
  fits.
- The page takes the solutions to be harmless, and knows nothing of hazards or shelf life.

### Weighing

- A chemical may have one jar, with or without bottles. It has a size, a price, what's in store, a
  purity, the strongest solution that it dissolves to and, if it's in mol/L, a molar mass.
- Each flask is weighed for separately. A liter takes the strength times the molar mass for mol/L,
  the strength for g/L, and ten times the strength for %. That's divided by the purity, and rounded
  to the milligram, halves up. A larger flask is used if the mass, before rounding, would be under
  the smallest weighing. The whole flask counts as water.
- A solution can be weighed if it's no stronger than the jar dissolves to, and your largest flask
  would take at least the smallest weighing, before rounding. The steepest dilution doesn't apply.
- What a jar dissolves to limits the strength on the label. At just that strength, a mass that's
  rounded up is still weighed, though it's up to half a milligram over.
- An intermediate that would cross the strength that the jar dissolves to stops at that strength. If
  even that strength can't be weighed, the jar is ignored. A solution that neither a bottle nor the
  jar can give is reported, with the reason.
- You can choose the jar for any solution that can be weighed, and dilute from a weighed solution,
  even one that has a bottle's strength. It then keeps a pipette's rinse. A jar has no rinse.
- The order has whole jars for the sum of the rounded masses, less what's in store.
- The order, its CSV and Gather name a jar with its purity and, only if its chemical is in mol/L,
  its molar mass, as in "Citric acid, solid (100% pure, 210.14 g/mol)".

### Choosing a source

- A solution has a field for its source on Dilutions if it could be made from several things, or if
  you've chosen one. It shows Automatic until you choose, and then your choice, even if Automatic
  would give the same.
- Choosing Automatic forgets that solution's choice, and leaves its flask and all other choices
  alone.
- While a choice can't be used, the solution is made as on Automatic. The field still shows the
  choice, with a note that it's set aside, and it applies again once it can.

### Picking a flask

- Each solution that's made in flasks, intermediates included, has a field for its flask on
  Dilutions. With a size picked, it's made in flasks of that size alone, as few as will cover its
  students and all that's kept back. A pick never changes which source any solution comes from.
- A pick belongs to one strength of one chemical. It stays when the students, the settings or the
  source change, and while the solution isn't being made. Choosing Automatic forgets it.
- While a pick can't be used, the solution is made as on Automatic, and Dilutions says that the pick
  is set aside, and why. It applies again once it can. It can't be used while:
  - the solution is a stock that's poured out as supplied, which has no field
  - its size isn't on the shelf
  - its aliquot, before rounding, would be under 1 mL, and you have a larger flask
  - its mass, before rounding, would be under the smallest weighing

## What's proved

These hold for every exam that has a plan, whether it was typed in or opened from a file. They're
about the figures that the page works out. How it shows and keeps them is only tested.

**The plan.** The claims are in site/src/rules.

- **There's enough.** Each solution that's made covers every picked task's portions for every
  attempt, rinse and repeat, and all that's drawn from it for dilutions. Flasks that are drawn from
  have a pipette's rinse to spare. What's kept back is just that rinse and those dilutions, and the
  rest serves the students.
- **A solution's shares add up to what's made.** "Dilutions" is what's kept back, and "Left over" is
  just what the students, the dilutions and that rinse don't need. One of these claims is in
  site/src/dilutions/shares.stet.
- **Little is wasted.** Nothing is made unless a student or a dilution needs it. A stock that's used
  as supplied is poured out exactly, and other solutions have less than your largest flask left
  over, besides that rinse. On Automatic, a solution couldn't do without its last flask, and a
  smaller one would be too small for the rest, or take too little to measure or weigh.
- **A pick is followed** unless it's set aside for a reason under "Picking a flask", when the rules
  for Automatic hold. The solution fills that size alone. Those flasks cover its students and all
  that's kept back, and one flask fewer wouldn't. Making or forgetting a pick leaves your other
  picks as they were.
- **A pick never changes which source any solution comes from.**
- **Nothing is prepared from a weaker stock.** A source is a stock on the shelf that's at least as
  strong, the jar, or a stronger solution that's made too, and no dilution is over your limit. It's
  the one that you chose, for as long as that's allowed. Otherwise it's the weakest stock in reach,
  or with none in reach the jar, if the solution can be weighed.
- **Automatic leaves no trace of a choice.** Choosing a source, or Automatic, changes nothing on the
  shelf or in the tasks but that solution's choice, and Automatic removes it. So you get the plan
  that you'd have if you had never chosen.
- **A solution is left unmade only if it's too strong:** stronger than every stock of its chemical,
  and than all that can be weighed.
- **The weighings come out right.** Every mass is at least the smallest weighing, both before and
  after it's rounded. It's within half a milligram of the exact mass for its unit and purity, with
  halves going up, and is for a strength that's no more than the jar dissolves to.
- **Matching solutions are pooled.** No two chemicals have the same name, and each strength of a
  chemical is made just once. No two items have the same name either.
- **The dilutions come out right.** They use only flasks that are on the shelf, and each aliquot is
  within 0.005 mL of what c₁V₁ = c₂V₂ gives. No aliquot is under 1 mL if you have a larger flask.
- **Glassware is counted for each bench** of the fullest sitting, and so is reused between
  sittings. **Consumables are counted for every attempt and repeat.** The store and the order
  together cover any item that a picked task asks for, on every bench.
- **Each purchase is just enough.** With what's in store it covers the need, one bottle, jar or
  pack fewer wouldn't, and its cost is the price times the number bought. A stock's need is all that
  the recipes take from it, and a pipette's rinse if any of that goes into a flask. A jar's need is
  the sum of the rounded masses for all its flasks.
- **Costs are exact.** A purchase's cost, or a sum of costs, is right to the cent, unless it's over
  about 92,233 trillion, when it's reported as too large.
- **No task refers to something that isn't on the shelf,** and saving or deleting one task,
  chemical or item leaves the others as they were. A save is refused if the entry has changed since
  you saw it. That an editor remembers which version you saw is only tested.

**The order.** The claims are in site/src/order/lines.stet.

- **It has one line for each bottle or jar that's used and each item on a bench,** even if the store
  covers it, with the plan's name, number to buy, price and cost.
- **Its lines add up to the total.** So do the lines that go to its file, which are all those with
  something to buy. There's no file while a solution can't be made.

**The sheet.** The claims are in site/src/sheet/contents.stet and instructions.stet.

- **Every solution that a picked task asks for is on it,** in enough volume, unless neither a stock
  nor the jar can give it.
- **Each solution comes once, and after its source.** Each bottle or jar that's used is listed once
  under Gather, and the flasks to fill are those that the recipes use.
- **Each solution has a recipe,** with a sentence for each size of flask. If it's diluted further,
  the recipe ends with a sentence about that. There's a warning if an aliquot is under 1 mL, and not
  otherwise.

**Where the proofs stop.**

- They don't cover what's printed. That the right figures get into a recipe's sentences, onto the
  screen and into the CSV is only tested. So are the sheet's water and benches, and on the order,
  what's needed, what's in store and the size of each bottle, jar or pack.
- They don't show that the plan takes the fewest steps or flasks. Which stronger solution or
  intermediate is used, when neither a stock nor the jar will do, is only tested. So is the rule
  that on Automatic, the flasks before the last are your largest.
- Telling whether two names are the same is only tested, on names that are spelled at random.
- That the rest of the page never stops with an error is only tested. One solution's volume could
  still pass 64 bits, but that takes over a billion portions, which is more than a browser can read.

## What's checked as it runs

A file, or the exam that's kept in the browser, is checked each time that it's read: each number has
to be in its range, no task may refer to something that isn't on the shelf, no stock's strength may
come twice, and a jar in mol/L needs a molar mass. A file that fails is refused. Names are checked
too, and a repeat is numbered. The proofs rely on those checks.

If the browser's exam fails, the page shows the sample and a warning, whose button downloads the
text exactly as it was kept. The warning goes at your first change, and says so.

## What's only tested

- All that's shown: the figures, the diagram, the order and its file, the sheet with its water and
  benches, and the warning about what can't be made. Page tests compare these with two exams that
  were worked out by hand, in site/src/helpers.tests.
- That the printed words are enough to work from. site/src/rehearsal.tests opens 64 random exams,
  half of them with jars and 16 with picks, buys what the order lists, follows the sheet's sentences
  and serves the students.
- That the order hides nothing, at eight widths and on paper, with long names and figures.
- The fields for a source and a flask, the notes on what's set aside, and that a choice or a pick
  outlasts other changes.
- That an older exam still opens, with no picks.
- That the page as a whole says "too large" only when it has to, and what it shows then.
- How a typed number is read, and that each field's advice gives its real range.
- Escape's question, odd ids, and the download of an exam that can't be read.
- That a tab never replaces what another has saved, whichever saves fail. site/src/store.tests tries
  random changes, undos and redos, with and without room. The claims in site/src/app.stet say only
  that one function does all the saving, and that the tab looks for other tabs' saves first.
- The editors, and undo, saving, files, numbering a repeated name, a second tab, asking before you
  leave, printing and a phone's screen.

To check it all, run `stet prove --thorough` and `stet test --thorough --scripts`.

## Stet's parts

The page uses the look, icons, extra/data_table, extra/undo, uploads' file button, and the dialog,
toasts, tabs, menus, tooltips and shortcuts widgets. It leaves these:

- **extra/tree_view** draws rows to fold and select. The dilutions are a diagram that's read all at
  once, with a volume on each branch and a field in some nodes.
- **widgets/combobox** is for more options than can be scrolled through. A shelf has a few dozen,
  which a plain select handles.
- **extra/data_table's grid** would put a cell cursor on the shelf, where just two columns are
  edited in place. Plain fields make those easier to find.
- **dialog.confirm** isn't used for an editor's question. After a few presses of Escape in a row,
  the one that declines would reach the editor too, which would ask again.
