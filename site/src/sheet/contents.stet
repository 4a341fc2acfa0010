// What's on the preparation sheet, in the order that it's printed.
import ../rules/inputs { Inputs }
import ../rules/lab { Lab, is_same_name }
import ../rules/plan { Plan, make, portions_of }
import ../rules/pooling
import ../rules/preparation { Bottle, JarUse, Preparation, is_fed }
import ../rules/settings { Settings }
import ../rules/shelf { Chemical }
import ../rules/steps { Step }
import ../rules/tasks { ChemicalId, Portion, Task }

// What's fetched before starting.
pub data BottleToFetch { id: ChemicalId, chemical: Chemical, bottle: Bottle }
pub data JarToFetch { id: ChemicalId, chemical: Chemical, used: JarUse }

// A solution to make.
pub data Job { id: ChemicalId, chemical: Chemical, step: Step }

// Lists each bottle that's drawn from, and as many bottles as that makes, so none comes twice.
pub fn bottles(plan: Plan) -> List<BottleToFetch> {
  claim every preparation in plan.preparations { is_gathered(preparation, result) }
  claim result.size == plan.preparations.sum(count_opened)

  in_use = plan.in_use()

  // A chemical that isn't in use opens no bottle, so leaving it out loses nothing.
  spec busy = plan.preparations.filter(preparation => preparation.steps.any(step => step.made > 0))
  prove every preparation in plan.preparations {
    preparation.steps.any(step => step.made > 0)
      or preparation.bottles.all(bottle => bottle.drawn == 0)
  }

  prove in_use.sum(count_opened) == busy.sum(count_opened)

  var all = List<BottleToFetch>()
  for at, preparation in in_use {
    invariant every done in in_use[..at] { is_gathered(done, all) }

    all.append(bottles_of(preparation))
  }

  all
}

fn bottles_of(preparation: Preparation) -> List<BottleToFetch> {
  claim is_gathered(preparation, result)
  claim result.size == count_opened(preparation)

  preparation.opened()
    .map(bottle => BottleToFetch { id: preparation.id, chemical: preparation.chemical, bottle })
}

spec fn is_gathered(preparation: Preparation, gathered: [BottleToFetch]) -> Bool {
  every bottle in preparation.bottles {
    bottle.drawn == 0
      or gathered.has(BottleToFetch { id: preparation.id, chemical: preparation.chemical, bottle })
  }
}

spec fn count_opened(preparation: Preparation) -> Int {
  preparation.bottles.count(bottle => bottle.drawn > 0)
}

// Lists the jar of each chemical that's weighed, just once, and no other.
pub fn jars(plan: Plan) -> List<JarToFetch> {
  spec weighed = plan.preparations.filter(preparation => any step in preparation.steps {
    step.is_weighed() and step.made > 0
  })

  claim result.size == weighed.size and every at, fetched in result {
    fetched.id == weighed[at].id
      and fetched.chemical == weighed[at].chemical
      and fetched.used == weighed[at].jar_use
  }

  plan.preparations.filter_map(preparation => {
    JarToFetch { id: preparation.id, chemical: preparation.chemical, used: try preparation.jar_use }
  })
}

pub fn jobs(plan: Plan) -> List<Job> {
  // It has every solution that's made, and nothing else.
  claim every preparation in plan.preparations { is_covered(preparation, result) }
  claim every job in result {
    any preparation in plan.preparations { is_part_of(job, preparation) }
  }

  claim is_strongest_first(result)

  in_use = plan.in_use()
  var all = List<Job>()
  for at, preparation in in_use {
    invariant every done in in_use[..at] { is_covered(done, all) }
    invariant every job in all {
      any done in in_use[..at] { is_part_of(job, done) }
    }

    // This chemical has a name of its own, so only its own jobs need to be in order.
    invariant is_strongest_first(all)

    all.append(jobs_of(preparation))
  }

  all
}

fn jobs_of(preparation: Preparation) -> List<Job> {
  claim is_covered(preparation, result)
  claim every job in result { is_part_of(job, preparation) }
  claim is_strongest_first(result)

  strongest_first = preparation.solutions().reversed()

  // Saying these here makes the proof much quicker.
  prove every later in 0..strongest_first.size {
    every earlier in 0..later {
      strongest_first[earlier].strength > strongest_first[later].strength
    }
  }

  // Likewise, no solution is lost.
  prove every step in preparation.steps { step.made == 0 or strongest_first.has(step) }

  strongest_first.map(step => Job { id: preparation.id, chemical: preparation.chemical, step })
}

spec fn is_covered(preparation: Preparation, jobs: [Job]) -> Bool {
  every step in preparation.steps {
    step.made == 0 or jobs.has(Job { id: preparation.id, chemical: preparation.chemical, step })
  }
}

spec fn is_part_of(job: Job, preparation: Preparation) -> Bool {
  job.id == preparation.id
    and job.chemical == preparation.chemical
    and preparation.steps.has(job.step)
    and job.step.made > 0
}

// Each solution is weaker than those of the same chemical or name above it, so none comes twice.
spec fn is_strongest_first(jobs: [Job]) -> Bool {
  every later in 0..jobs.size {
    every earlier in 0..later {
      (a, b) = (jobs[earlier], jobs[later])
      a.step.strength > b.step.strength
        or (a.id != b.id and not is_same_name(a.chemical.name, b.chemical.name))
    }
  }
}

// Someone who works down the sheet never needs a thing that isn't yet on the table.
pub proof fn can_be_followed(plan: Plan) {
  claim every at, job in jobs(plan) { is_at_hand(job, bottles(plan), jobs(plan)[..at]) }
  claim every job in jobs(plan) {
    not job.step.is_weighed() or any fetched in jars(plan) { fetched.id == job.id }
  }

  prove every at, job in jobs(plan) { is_at_hand(job, bottles(plan), jobs(plan)[..at]) } by {
    if plan.preparations.first_where(other => is_part_of(job, other)) is some(preparation) {
      source_comes_first(preparation, bottles(plan), jobs(plan), at)
    }
  }
}

proof fn source_comes_first(
  preparation: Preparation,
  gathered: [BottleToFetch],
  all: [Job],
  at: Int,
) {
  require 0 <= at < all.size and is_part_of(all[at], preparation)
  require is_gathered(preparation, gathered)
    and is_covered(preparation, all)
    and is_strongest_first(all)
  claim is_at_hand(all[at], gathered, all[..at])

  // Its source is made and is stronger, and so it's higher up the sheet.
  prove is_fed(all[at].step, preparation.steps, preparation.bottles)
}

spec fn is_at_hand(job: Job, gathered: [BottleToFetch], done: [Job]) -> Bool {
  source = job.step.source else return false
  match source {
    :stock(strength) => any fetched in gathered {
      fetched.id == job.id and fetched.bottle.stock.strength == strength
    }
    :solution(strength) => any other in done {
      other.id == job.id and other.step.strength == strength
    }
    :jar => job.chemical.jar is not none
  }
}

// No student goes without unnoticed. Whatever a picked task asks for is on the sheet, in enough
// volume for all the tasks and its dilutions. If it's stronger than every stock and than all that
// can be weighed, the plan is incomplete.
pub proof fn serves_every_portion(lab: Lab, settings: Settings, task: Task, portion: Portion) {
  require lab.tasks.values().has(task) and task.is_picked and task.portions.has(portion)
  claim if make(lab, settings) returns plan
      and portions_of(portion.chemical, lab.picked_tasks()) returns portions {
    inputs = Inputs.of(lab.chemicals[portion.chemical], portions, settings)
    if inputs.sourcing.is_too_strong(portion.strength) {
      not plan.is_complete()
    } else {
      any job in jobs(plan) {
        job.id == portion.chemical
          and job.step.strength == portion.strength
          and job.step.made
            >= pooling.owed(portion.strength, portions, settings) + job.step.for_dilutions
      }
    }
  }

  if make(lab, settings) returns plan
      and portions_of(portion.chemical, lab.picked_tasks()) returns portions {
    prove lab.chemicals.has(portion.chemical)
    prove portions.has(portion)
    prove pooling.owed(portion.strength, portions, settings) > 0
    if plan.preparations.first_where(other => other.id == portion.chemical) is some(preparation) {
      prove any step in preparation.steps { step.strength == portion.strength }
      if preparation.steps.first_where(other => other.strength == portion.strength) is some(step) {
        prove step.demand.total == pooling.owed(portion.strength, portions, settings)
        prove step.source is none
          or jobs(plan).has(Job { id: preparation.id, chemical: preparation.chemical, step })
      }
    }
  }
}
