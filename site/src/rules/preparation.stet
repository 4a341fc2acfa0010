// The work on one chemical: the solutions to make, and the bottles and jars to buy for them.
import ./buying { Purchase }
import ./dilution
import ./flasks { FlaskSize }
import ./guarantees
import ./inputs { Inputs }
import ./flask_picks { Obstacle }
import ./pooling
import ./routes { Choice, Source, Sourcing }
import ./settings { Rinse, Settings }
import ./shelf { Chemical, Jar, Stock }
import ./steps { Step }
import ./tasks { ChemicalId, Portion }
import ./units { Grams, Ml, Money, add_up }
import ./weighing

part preparation_proofs

pub type Bottle {
  pub readonly stock: Stock,
  pub readonly drawn: Ml,
  pub readonly rinse: Rinse,  // This is for the pipette, on top of what's drawn.
  pub readonly purchase: Purchase,
}
  claim @drawn >= 0 and (@drawn > 0 or @rinse == 0)
  claim buying.is_just_enough(
    @purchase,
    (@drawn + @rinse - @stock.in_store).units,
    @stock.size.units,
    @stock.price,
  )

pub fn Bottle.needed(self) -> Ml { @drawn + @rinse }

// What's weighed from a jar, and how many to buy for that. A jar has no rinse.
pub type JarUse {
  pub readonly jar: Jar,
  pub readonly needed: Grams,
  pub readonly purchase: Purchase,
}
  claim @needed > 0
  claim buying.is_just_enough(
    @purchase,
    (@needed - @jar.in_store).units,
    @jar.size.units,
    @jar.price,
  )

// It has a bottle for each of its stocks, even one that isn't opened. It has a `jar_use` only if
// something is weighed.
pub type Preparation {
  pub readonly key id: ChemicalId,
  pub readonly chemical: Chemical,
  pub readonly sourcing: Sourcing,
  pub readonly steps: List<Step>,
  pub readonly bottles: List<Bottle>,
  pub readonly jar_use: JarUse?,
}
  claim @sourcing.stocks == @chemical.stock_strengths()

  // The steps go from the weakest solution to the strongest.
  claim every later in 0..@steps.size {
    every earlier in 0..later { @steps[earlier].strength < @steps[later].strength }
  }

  claim every step in @steps { guarantees.is_made_if_needed(step) }
  claim every step in @steps {
    step.for_dilutions == dilution.total_taken(:solution(step.strength), @steps)
  }
  claim @bottles.size == @chemical.stocks.size
    and every at, bottle in @bottles { bottle.stock == @chemical.stocks[at] }
  claim every bottle in @bottles {
    bottle.drawn == dilution.total_taken(:stock(bottle.stock.strength), @steps)
  }

  claim if @jar_use is some(used) {
    @chemical.jar == used.jar and used.needed == dilution.total_mass(@steps)
  }

  claim (@jar_use is not none) == any step in @steps { step.is_weighed() and step.made > 0 }
  claim every step in @steps {
    (step.source is none) == @sourcing.is_too_strong(step.strength)
  }

  // Whatever is made comes from a bottle that's opened, the jar, or a stronger solution that's made
  // too.
  claim every step in @steps { step.made == 0 or is_fed(step, @steps, @bottles) }

  // Dilutions go back to the bottle, so nothing is drawn from what's poured out as supplied.
  claim every step in @steps { not step.is_as_supplied() or step.for_dilutions == 0 }

pub fn prepare(
  id: ChemicalId,
  chemical: Chemical,
  portions: [Portion],
  settings: Settings,
) -> Preparation {
  claim if succeeds { result.id == id and result.chemical == chemical }
  claim if succeeds { is_prepared(result, portions, settings) }

  inputs = Inputs.of(chemical, portions, settings)
  steps = dilution.work_back(inputs)

  bottles = chemical.stocks.map(stock => bottle_for(stock, steps, settings))
  prove every at, bottle in bottles {
    bottle.stock == chemical.stocks[at] and is_bought(bottle, steps, settings)
  }

  prove every step in steps { step.made == 0 or is_fed(step, steps, bottles) } by {
    source_is_there(step, steps, bottles, inputs.sourcing)
  }

  jar_use = if chemical.jar is some(jar) { use_of(jar, steps) } else { none }
  Preparation { id, chemical, sourcing: inputs.sourcing, steps, bottles, jar_use }
}

fn bottle_for(stock: Stock, steps: [Step], settings: Settings) -> Bottle {
  proved require every step in steps {
    step.batches.is_empty() or step.is_weighed() or step.taken > 0
  }

  claim if succeeds { result.stock == stock and is_bought(result, steps, settings) }

  source = Source.stock(stock.strength)
  drawn = dilution.drawn_from(source, steps)
  is_measured = steps.any(step => step.source == source and not step.batches.is_empty())
  rinse: Rinse = if is_measured { settings.pipette_rinse } else { 0 }
  purchase = buying.buy((drawn + rinse - stock.in_store).units, stock.size.units, stock.price)
  Bottle { stock, drawn, rinse, purchase }
}

fn use_of(jar: Jar, steps: [Step]) -> JarUse? {
  claim fails or (result is not none) == any step in steps { step.is_weighed() and step.made > 0 }
  claim if succeeds and result is some(used) {
    used.jar == jar and used.needed == dilution.total_mass(steps)
  }

  needed = dilution.weighed_for(steps)
  if needed == 0 { return none }
  JarUse {
    jar,
    needed,
    purchase: buying.buy((needed - jar.in_store).units, jar.size.units, jar.price),
  }
}

pub fn Preparation.cost(self) -> Money {
  claim if succeeds {
    result
      == @bottles.sum(bottle => bottle.stock.price * bottle.purchase.packs) + spent_on_jars(self)
  }

  for_bottles = add_up(@bottles.map(bottle => bottle.purchase.cost))
  add_up([for_bottles, @jar_use?.purchase.cost else 0])
}

// An intermediate that every dilution goes around is in the steps, but has nothing to make.
pub fn Preparation.solutions(self) -> List<Step> {
  claim result
    == @steps.filter(step => step.source is not none and step.demand.total + step.for_dilutions > 0)

  claim result == @steps.filter(step => step.made > 0)
  claim every later in 0..result.size {
    every earlier in 0..later { result[earlier].strength < result[later].strength }
  }

  @steps.filter(step => step.source is not none and step.made > 0)
}

// The solutions that neither a stock nor the jar can give.
pub fn Preparation.unmade(self) -> List<Step> {
  claim result == @steps.filter(step => @sourcing.is_too_strong(step.strength))

  @steps.filter(step => step.source is none)
}

pub fn Preparation.opened(self) -> List<Bottle> {
  claim result == @bottles.filter(bottle => any step in @steps {
    step.source == Source.stock(bottle.stock.strength) and step.made > 0
  })

  // Nothing is paid for that isn't opened.
  claim result.sum(bottle => bottle.purchase.cost) == @bottles.sum(bottle => bottle.purchase.cost)

  @bottles.filter(bottle => bottle.drawn > 0)
}

// The solutions that are made straight from a source, strongest first.
pub fn Preparation.made_from(self, source: Source) -> List<Step> {
  @solutions().filter(step => step.source == source).reversed()
}

pub fn Preparation.sources_for(self, step: Step) -> List<Source> {
  @sourcing.sources_for(step.strength, @steps.map(other => other.strength))
}

// What the coach chose to make the solution from, or none if it's on Automatic. A file may have
// several choices for one solution, and then this is the one that's followed, if any is.
pub fn Preparation.choice_for(self, step: Step) -> Source? {
  claim if result is some(source) {
    @chemical.choices.has(Choice { strength: step.strength, source })
  } else {
    every choice in @chemical.choices { choice.strength != step.strength }
  }

  claim every choice in @chemical.choices {
    if choice.strength == step.strength and choice.source == step.source { result == step.source }
  }

  own = @chemical.choices.filter(choice => choice.strength == step.strength)
  if own.any(choice => choice.source == step.source) { step.source } else { own.first()?.source }
}

// Why the solution can't be made in flasks of this size, or none if it can.
pub fn Preparation.obstacle_to(self, size: FlaskSize, step: Step, settings: Settings) -> Obstacle? {
  flask_picks.obstacle_to(
    size,
    step.strength,
    try step.source,
    weighing.solid_of(@chemical),
    settings,
  )
}

// The solutions keep every guarantee, and each purchase of a stock is just enough. The jar's is a
// claim on JarUse.
pub spec fn is_prepared(preparation: Preparation, portions: [Portion], settings: Settings) -> Bool {
  inputs = Inputs.of(preparation.chemical, portions, settings)

  preparation.sourcing == inputs.sourcing
    and guarantees.all_hold(preparation.steps, inputs)
    and buys_just_enough(preparation, settings)
}

spec fn buys_just_enough(preparation: Preparation, settings: Settings) -> Bool {
  preparation.bottles.map(bottle => bottle.stock) == preparation.chemical.stocks
    and (every bottle in preparation.bottles { is_bought(bottle, preparation.steps, settings) })
    and every bottle in preparation.bottles { never_runs_dry(bottle, preparation.steps, settings) }
}

// A stock has one rinse however many flasks it goes into, and none if it's only poured out.
spec fn rinse_due(stock: Stock, steps: [Step], settings: Settings) -> Ml {
  is_measured = any step in steps {
    step.source == Source.stock(stock.strength) and not step.batches.is_empty()
  }

  if is_measured { settings.pipette_rinse } else { 0 }
}

// When every recipe has been followed, the store and the order still have a pipette's rinse of any
// stock that went into a flask. With one bottle fewer they'd fall short.
spec fn never_runs_dry(bottle: Bottle, steps: [Step], settings: Settings) -> Bool {
  stock = bottle.stock
  rinse = rinse_due(stock, steps, settings)
  taken = dilution.total_taken(:stock(stock.strength), steps)
  left = stock.in_store + stock.size * bottle.purchase.packs - taken
  left >= rinse and (bottle.purchase.packs == 0 or left - stock.size < rinse)
}

spec fn is_bought(bottle: Bottle, steps: [Step], settings: Settings) -> Bool {
  stock = bottle.stock
  bottle.drawn == dilution.total_taken(:stock(stock.strength), steps)
    and bottle.rinse == rinse_due(stock, steps, settings)
    and buying.is_just_enough(
      bottle.purchase,
      (bottle.drawn + bottle.rinse - stock.in_store).units,
      stock.size.units,
      stock.price,
    )
}

pub spec fn is_fed(step: Step, steps: [Step], bottles: [Bottle]) -> Bool {
  source = step.source else return false
  match source {
    :stock(strength) => any bottle in bottles {
      bottle.stock.strength == strength and bottle.drawn > 0
    }
    :solution(strength) => {
      strength > step.strength
        and any other in steps { other.strength == strength and other.made > 0 }
    }
    :jar => true
  }
}

pub spec fn spent_on_jars(preparation: Preparation) -> Money {
  if preparation.jar_use is some(used) { used.jar.price * used.purchase.packs } else { 0 }
}
