// Everything that the page shows about an exam: what to make, what to set out and what to buy.
import ./buying { Purchase }
import ./dilution
import ./equipment { Supply }
import ./flasks { Fill, FlaskSize }
import ./lab { Lab }
import ./routes { Source }
import ./settings { Settings }
import ./shelf { Chemical, Stock }
import ./steps { Step }
import ./tasks { ChemicalId, Portion, Task }
import ./units { Ml, Money }

pub data Bottle { stock: Stock, drawn: Ml, purchase: Purchase }

// The work on one chemical. It has a bottle for each of its stocks, even one that isn't opened.
pub data Preparation {
  key id: ChemicalId,
  chemical: Chemical,
  steps: List<Step>,
  bottles: List<Bottle>,
}

// It has an entry for everything on the shelf, whether or not the picked tasks need it.
pub data Plan { preparations: List<Preparation>, supplies: List<Supply> }

pub fn make(lab: Lab, settings: Settings) -> Plan {
  claim every id, chemical in lab.chemicals {
    any preparation in result.preparations {
      preparation.id == id and preparation.chemical == chemical
    }
  }

  claim every id, item in lab.items {
    any supply in result.supplies { supply.id == id and supply.item == item }
  }

  claim result.preparations.size == lab.chemicals.size and result.supplies.size == lab.items.size
  claim every preparation in result.preparations {
    is_prepared(preparation, portions_of(preparation.id, lab.picked()), settings)
  }

  claim every supply in result.supplies { equipment.is_counted(supply, lab.picked(), settings) }

  picked = lab.picked()
  Plan {
    preparations: lab.chemicals.keys()
      .map(id => prepare(id, lab.chemicals[id], portions_of(id, picked), settings)),
    supplies: lab.items.keys().map(id => equipment.count(id, lab.items[id], picked, settings)),
  }
}

fn portions_of(id: ChemicalId, picked: [Task]) -> List<Portion> {
  picked.flat_map(task => task.portions).filter(portion => portion.chemical == id)
}

spec fn is_prepared(preparation: Preparation, portions: [Portion], settings: Settings) -> Bool {
  steps = preparation.steps
  stocks = preparation.chemical.stock_strengths()

  dilution.has_each_once(steps, portions)
    and (every step in steps { dilution.is_sized_for_all(step, steps, portions, settings) })
    and (every step in steps { dilution.has_real_source(step, steps, stocks, settings) })
    and preparation.bottles.map(bottle => bottle.stock) == preparation.chemical.stocks
    and every bottle in preparation.bottles { is_bought(bottle, steps) }
}

spec fn is_bought(bottle: Bottle, steps: [Step]) -> Bool {
  stock = bottle.stock
  bottle.drawn == dilution.total_taken(:stock(stock.strength), steps)
    and buying.is_just_enough(
      bottle.purchase,
      (bottle.drawn - stock.in_store).units,
      stock.size.units,
      stock.price,
    )
}

fn prepare(
  id: ChemicalId,
  chemical: Chemical,
  portions: [Portion],
  settings: Settings,
) -> Preparation {
  claim result.id == id and result.chemical == chemical
  claim is_prepared(result, portions, settings)

  steps = dilution.work_back(portions, chemical.stock_strengths(), chemical.choices, settings)
  bottles = chemical.stocks.map(stock => bottle_for(stock, steps))
  Preparation { id, chemical, steps, bottles }
}

fn bottle_for(stock: Stock, steps: [Step]) -> Bottle {
  claim result.stock == stock and is_bought(result, steps)

  drawn = dilution.drawn_from(:stock(stock.strength), steps)
  purchase = buying.buy((drawn - stock.in_store).units, stock.size.units, stock.price)
  Bottle { stock, drawn, purchase }
}

pub fn Preparation.cost(self) -> Money { @bottles.sum(bottle => bottle.purchase.cost) }

pub fn Plan.cost(self) -> Money {
  @preparations.sum(preparation => preparation.cost())
    + @supplies.sum(supply => supply.purchase.cost)
}

// An intermediate that every dilution goes around is in the steps, but has nothing to make.
pub fn Preparation.solutions(self) -> List<Step> {
  @steps.filter(step => step.source is not none and step.made > 0)
}

// The solutions that no stock is strong enough for.
pub fn Preparation.unmade(self) -> List<Step> { @steps.filter(step => step.source is none) }

pub fn Plan.solutions(self) -> List<Step> {
  @preparations.flat_map(preparation => preparation.solutions())
}

pub fn Plan.is_complete(self) -> Bool {
  @preparations.all(preparation => preparation.unmade().is_empty())
}

pub fn Preparation.opened(self) -> List<Bottle> { @bottles.filter(bottle => bottle.drawn > 0) }

pub fn Plan.needed_supplies(self) -> List<Supply> { @supplies.filter(supply => supply.needed > 0) }

// The solutions that are made straight from a source, strongest first.
pub fn Preparation.made_from(self, source: Source) -> List<Step> {
  @solutions().filter(step => step.source == source).reversed()
}

pub fn Preparation.sources_for(self, step: Step, settings: Settings) -> List<Source> {
  rungs = @steps.map(other => other.strength)
  routes.sources_for(step.strength, rungs, @chemical.stock_strengths(), settings.dilution_limit)
}

// The chemicals that there's something to make of, with the longest jobs first.
pub fn Plan.in_use(self) -> List<Preparation> {
  @preparations
    .filter(preparation => not preparation.solutions().is_empty())
    .sorted_by(preparation => -preparation.solutions().size)
}

// How many flasks of each size are filled, smallest first.
pub fn Plan.fills(self) -> List<Fill> {
  var counts = Map<FlaskSize, Int>()
  for step in @solutions() {
    for batch in step.batches { counts.get_or_insert(batch.fill.size, 0) += batch.fill.count }
  }

  counts.keys().sorted().map(size => Fill { size, count: counts[size] })
}
