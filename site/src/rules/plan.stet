// Everything that the page shows about an exam: what to make, what to set out and what to buy.
import ./equipment { Supply }
import ./flasks { Fill, FlaskSize }
import ./lab { Lab, is_same_name }
import ./preparation { Preparation, is_prepared, prepare, spent_on_jars }
import ./settings { Settings }
import ./steps { Batch, Step }
import ./tasks { ChemicalId, Pieces, Portion, Task }
import ./units { Ml, Money, add_up }

// It has an entry for everything on the shelf, whether or not the picked tasks need it.
pub type Plan {
  pub readonly preparations: List<Preparation>,
  pub readonly supplies: List<Supply>,
  pub readonly volume: Ml,  // This is of all the solutions together.
  total: Money,
}
  claim @total == cost_of(@preparations, @supplies)

  // No chemical is prepared twice, and no item is counted twice, even under another id.
  claim are_distinct(@preparations)
  claim every later, supply in @supplies {
    every other in @supplies[..later] {
      other.id != supply.id and not is_same_name(other.item.name, supply.item.name)
    }
  }

pub spec fn are_distinct(preparations: [Preparation]) -> Bool {
  every later in 0..preparations.size {
    every earlier in 0..later {
      (a, b) = (preparations[earlier], preparations[later])
      a.id != b.id and not is_same_name(a.chemical.name, b.chemical.name)
    }
  }
}

spec fn cost_of(preparations: [Preparation], supplies: [Supply]) -> Money {
  preparations.sum(
    preparation => preparation.bottles.sum(bottle => bottle.stock.price * bottle.purchase.packs)
  )
    + preparations.sum(spent_on_jars)
    + supplies.sum(supply => supply.item.price * supply.purchase.packs)
}

// Fails if the cost, the volume or a solid's mass is too large. Any sum that's taken from a plan is
// part of one of those, and so it fits too.
pub fn make(lab: Lab, settings: Settings) -> Plan {
  claim fails or every id, chemical in lab.chemicals {
    any preparation in result.preparations {
      preparation.id == id and preparation.chemical == chemical
    }
  }

  claim fails or every id, item in lab.items {
    any supply in result.supplies { supply.id == id and supply.item == item }
  }

  claim fails
    or (result.preparations.size == lab.chemicals.size and result.supplies.size == lab.items.size)
  claim fails or every preparation in result.preparations {
    is_prepared(preparation, portions_of(preparation.id, lab.picked_tasks()), settings)
  }

  claim fails or every supply in result.supplies {
    equipment.is_counted(supply, lab.picked_tasks(), settings)
  }

  picked_tasks = lab.picked_tasks()
  preparations = lab.chemicals.keys()
    .map(id => prepare(id, lab.chemicals[id], portions_of(id, picked_tasks), settings))
  supplies = lab.items.keys().map(id => equipment.count(id, lab.items[id], picked_tasks, settings))
  volume = add_up(preparations.flat_map(preparation => preparation.steps.map(step => step.made)))
  Plan { preparations, supplies, volume, total: total_of(preparations, supplies) }
}

fn total_of(preparations: [Preparation], supplies: [Supply]) -> Money {
  claim if succeeds { result == cost_of(preparations, supplies) }
  claim never panics

  for_chemicals = add_up(preparations.map(preparation => preparation.cost()))
  for_items = add_up(supplies.map(supply => supply.purchase.cost))
  add_up([for_chemicals, for_items])
}

// No bench goes without. What's in store and what's bought cover any pieces that a picked task asks
// for, on every bench at once.
pub proof fn equips_every_bench(lab: Lab, settings: Settings, task: Task, pieces: Pieces) {
  require lab.tasks.values().has(task) and task.is_picked and task.pieces.has(pieces)
  claim if make(lab, settings) returns plan {
    any supply in plan.supplies {
      supply.id == pieces.item
        and supply.per_student >= pieces.count
        and supply.item.in_store + supply.purchase.packs * supply.item.pack
          >= pieces.count * settings.benches()
    }
  }

  if make(lab, settings) returns plan and lab.picked_tasks() returns picked_tasks {
    prove lab.items.has(pieces.item)
    prove equipment.on_one_bench(pieces.item, picked_tasks) >= pieces.count
    if plan.supplies.first_where(other => other.id == pieces.item) is some(supply) {
      prove supply.needed >= supply.per_student * settings.benches()
      prove supply.needed >= pieces.count * settings.benches()
    }
  }
}

// Each of the chemical's portions comes as often as the tasks list it, and no other's comes at all.
pub fn portions_of(id: ChemicalId, picked_tasks: [Task]) -> List<Portion> {
  claim every portion: Portion {
    result.count(other => other == portion)
      == if portion.chemical == id {
        picked_tasks.sum(task => task.portions.count(other => other == portion))
      } else {
        0
      }
  }

  var portions = List<Portion>()
  for task in picked_tasks {
    portions.append(task.portions.filter(portion => portion.chemical == id))
  }

  portions
}

pub fn Plan.cost(self) -> Money {
  claim never panics
  claim result == cost_of(@preparations, @supplies)

  @total
}

pub fn Plan.solutions(self) -> List<Step> {
  claim result
    == @preparations.flat_map(preparation => preparation.steps.filter(step => step.made > 0))

  @preparations.flat_map(preparation => preparation.solutions())
}

pub fn Plan.is_complete(self) -> Bool {
  claim result == every preparation in @preparations {
    every step in preparation.steps { step.source is not none }
  }

  @preparations.all(preparation => preparation.unmade().is_empty())
}

pub fn Plan.rinses_a_stock(self) -> Bool {
  @preparations.any(preparation => preparation.bottles.any(bottle => bottle.rinse > 0))
}

pub fn Plan.needed_supplies(self) -> List<Supply> {
  // That's all that's on a bench, whether or not the store covers it.
  claim result == @supplies.filter(supply => supply.per_student > 0)

  @supplies.filter(supply => supply.needed > 0)
}

// The chemicals that there's something to make of, with the longest jobs first.
pub fn Plan.in_use(self) -> List<Preparation> {
  claim is_permutation(
    result,
    @preparations.filter(preparation => preparation.steps.any(step => step.made > 0)),
  )

  claim are_distinct(result)

  busy = @preparations.filter(preparation => not preparation.solutions().is_empty())

  // Saying this here makes the proof much quicker.
  prove busy == @preparations.filter(preparation => preparation.steps.any(step => step.made > 0))

  busy.sorted_by(preparation => -preparation.solutions().size)
}

// How many flasks of each size are filled, smallest first.
pub fn Plan.fills(self) -> List<Fill> {
  claim every fill in result {
    fill.count == @solutions().sum(step => flasks_in(step.batches, fill.size))
  }

  claim every size: FlaskSize {
    @solutions().sum(step => flasks_in(step.batches, size)) == 0
      or any fill in result { fill.size == size }
  }

  claim every at in 1..result.size { result[at - 1].size < result[at].size }

  solutions = @solutions()
  var counts = Map<FlaskSize, Int>()
  for at, step in solutions {
    invariant every _, count in counts { count >= 1 }
    invariant every size: FlaskSize {
      (counts.get(size) else 0) == solutions[..at].sum(done => flasks_in(done.batches, size))
    }

    for next, batch in step.batches {
      invariant every _, count in counts { count >= 1 }
      invariant every size: FlaskSize {
        (counts.get(size) else 0)
          == solutions[..at].sum(done => flasks_in(done.batches, size))
            + flasks_in(step.batches[..next], size)
      }

      counts.get_or_insert(batch.fill.size, 0) += batch.fill.count
    }
  }

  counts.keys().sorted().map(size => Fill { size, count: counts[size] })
}

spec fn flasks_in(batches: [Batch], size: FlaskSize) -> Int {
  batches.sum(batch => if batch.fill.size == size { batch.fill.count } else { 0 })
}
