// Everything that the page shows about an exam: what to make, what to set out and what to buy.
import ./equipment { Supply }
import ./flasks { Fill, FlaskSize }
import ./lab { Lab }
import ./preparation { Preparation, is_prepared, prepare }
import ./settings { Settings }
import ./steps { Step }
import ./tasks { ChemicalId, Portion, Task }
import ./units { Money }

// It has an entry for everything on the shelf, whether or not the picked tasks need it.
pub data Plan { preparations: List<Preparation>, supplies: List<Supply> }

pub fn make(lab: Lab, settings: Settings) -> Plan {
  claim every id, chemical in lab.chemicals {
    any preparation in result.preparations {
      preparation.id == id and preparation.chemical == chemical
    }
  }

  claim every id, item in lab.items {
    any supply in result.supplies { supply.id == id and supply.item == item }
  }

  claim result.preparations.size == lab.chemicals.size and result.supplies.size == lab.items.size
  claim every preparation in result.preparations {
    is_prepared(preparation, portions_of(preparation.id, lab.picked()), settings)
  }

  claim every supply in result.supplies { equipment.is_counted(supply, lab.picked(), settings) }

  picked = lab.picked()
  Plan {
    preparations: lab.chemicals.keys()
      .map(id => prepare(id, lab.chemicals[id], portions_of(id, picked), settings)),
    supplies: lab.items.keys().map(id => equipment.count(id, lab.items[id], picked, settings)),
  }
}

// Each of the chemical's portions comes as often as the tasks list it, and no other's comes at all.
fn portions_of(id: ChemicalId, picked: [Task]) -> List<Portion> {
  claim every portion: Portion {
    result.count(other => other == portion)
      == if portion.chemical == id {
        picked.sum(task => task.portions.count(other => other == portion))
      } else {
        0
      }
  }

  var portions = List<Portion>()
  for task in picked {
    portions.append(task.portions.filter(portion => portion.chemical == id))
  }

  portions
}

pub fn Plan.cost(self) -> Money {
  @preparations.sum(preparation => preparation.cost())
    + @supplies.sum(supply => supply.purchase.cost)
}

pub fn Plan.solutions(self) -> List<Step> {
  @preparations.flat_map(preparation => preparation.solutions())
}

pub fn Plan.is_complete(self) -> Bool {
  claim result == every preparation in @preparations {
    every step in preparation.steps { step.source is not none }
  }

  @preparations.all(preparation => preparation.unmade().is_empty())
}

pub fn Plan.needed_supplies(self) -> List<Supply> { @supplies.filter(supply => supply.needed > 0) }

// The chemicals that there's something to make of, with the longest jobs first.
pub fn Plan.in_use(self) -> List<Preparation> {
  @preparations
    .filter(preparation => not preparation.solutions().is_empty())
    .sorted_by(preparation => -preparation.solutions().size)
}

// How many flasks of each size are filled, smallest first.
pub fn Plan.fills(self) -> List<Fill> {
  var counts = Map<FlaskSize, Int>()
  for step in @solutions() {
    for batch in step.batches { counts.get_or_insert(batch.fill.size, 0) += batch.fill.count }
  }

  counts.keys().sorted().map(size => Fill { size, count: counts[size] })
}
