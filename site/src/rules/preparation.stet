// The work on one chemical: the solutions to make, and the bottles to buy for them.
import ./buying { Purchase }
import ./dilution
import ./routes { Source }
import ./settings { Settings }
import ./shelf { Chemical, Stock }
import ./steps { Step }
import ./tasks { ChemicalId, Portion }
import ./units { Ml, Money }

pub data Bottle { stock: Stock, drawn: Ml, purchase: Purchase }

// It has a bottle for each of its stocks, even one that isn't opened.
pub data Preparation {
  key id: ChemicalId,
  chemical: Chemical,
  steps: List<Step>,
  bottles: List<Bottle>,
}

pub fn prepare(
  id: ChemicalId,
  chemical: Chemical,
  portions: [Portion],
  settings: Settings,
) -> Preparation {
  claim result.id == id and result.chemical == chemical
  claim is_prepared(result, portions, settings)

  steps = dilution.work_back(portions, chemical.stock_strengths(), chemical.choices, settings)
  bottles = chemical.stocks.map(stock => bottle_for(stock, steps))
  Preparation { id, chemical, steps, bottles }
}

fn bottle_for(stock: Stock, steps: [Step]) -> Bottle {
  claim result.stock == stock and is_bought(result, steps)

  drawn = dilution.drawn_from(:stock(stock.strength), steps)
  purchase = buying.buy((drawn - stock.in_store).units, stock.size.units, stock.price)
  Bottle { stock, drawn, purchase }
}

pub fn Preparation.cost(self) -> Money { @bottles.sum(bottle => bottle.purchase.cost) }

// An intermediate that every dilution goes around is in the steps, but has nothing to make.
pub fn Preparation.solutions(self) -> List<Step> {
  @steps.filter(step => step.source is not none and step.made > 0)
}

// The solutions that no stock is strong enough for.
pub fn Preparation.unmade(self) -> List<Step> { @steps.filter(step => step.source is none) }

pub fn Preparation.opened(self) -> List<Bottle> { @bottles.filter(bottle => bottle.drawn > 0) }

// The solutions that are made straight from a source, strongest first.
pub fn Preparation.made_from(self, source: Source) -> List<Step> {
  @solutions().filter(step => step.source == source).reversed()
}

pub fn Preparation.sources_for(self, step: Step, settings: Settings) -> List<Source> {
  rungs = @steps.map(other => other.strength)
  routes.sources_for(step.strength, rungs, @chemical.stock_strengths(), settings.dilution_limit)
}

pub spec fn is_prepared(preparation: Preparation, portions: [Portion], settings: Settings) -> Bool {
  steps = preparation.steps
  stocks = preparation.chemical.stock_strengths()

  dilution.has_each_once(steps, portions)
    and (every step in steps { dilution.is_sized_for_all(step, steps, portions, settings) })
    and (every step in steps { dilution.has_real_source(step, steps, stocks, settings) })
    and preparation.bottles.map(bottle => bottle.stock) == preparation.chemical.stocks
    and every bottle in preparation.bottles { is_bought(bottle, steps) }
}

spec fn is_bought(bottle: Bottle, steps: [Step]) -> Bool {
  stock = bottle.stock
  bottle.drawn == dilution.total_taken(:stock(stock.strength), steps)
    and buying.is_just_enough(
      bottle.purchase,
      (bottle.drawn - stock.in_store).units,
      stock.size.units,
      stock.price,
    )
}
