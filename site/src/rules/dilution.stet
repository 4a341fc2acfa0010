// Works back from what the students need of one chemical to what's drawn from its bottles and jar.
import ./guarantees
import ./inputs { Inputs }
import ./flask_picks
import ./pooling
import ./routes { Source }
import ./settings { Rinse }
import ./steps { Step }
import ./units { Grams, Ml, Strength, TooLarge }
import ./weighing { can_weigh }

// Returns a step for each solution, weakest first. By the time that one is sized, all that's drawn
// from it is known, since only weaker solutions can draw from it.
pub fn work_back(inputs: Inputs) -> List<Step> {
  claim guarantees.all_hold(result, inputs)

  sourcing = inputs.sourcing
  wanted = inputs.portions.map(portion => portion.strength)
  rungs = sourcing.ladder(wanted)
  skipped = sourcing.skipped_rungs(wanted, rungs)
  var steps = List<Step>()
  for at, strength in rungs {
    invariant steps.size == at and every i in 0..at { steps[i].strength == rungs[i] }
    invariant every step in steps { guarantees.is_enough(step, steps, inputs) }
    invariant every step in steps { is_made_right(step, inputs) }
    invariant every step in steps { guarantees.has_best_source(step, sourcing) }
    invariant every step in steps { guarantees.follows_choice(step, rungs, sourcing) }
    invariant every step in steps {
      step.source == guarantees.route_for(step.strength, rungs, skipped, sourcing)
    }

    invariant every step in steps {
      if step.source is some(source) {
        sourcing.allows(step.strength, rungs, source)
      } else {
        not sourcing.can_make(step.strength)
      }
    }

    source = sourcing.settle_on(strength, sourcing.sources_for(strength, rungs), skipped: skipped)
    steps.push(step_for(strength, source, drawn_from(:solution(strength), steps), inputs))
  }

  prove steps.map(step => step.strength) == rungs
  steps
}

// Sizes one solution, once its source is settled and all that's drawn from it is known.
fn step_for(strength: Strength, source: Source?, for_dilutions: Ml, inputs: Inputs) -> Step {
  proved require for_dilutions >= 0 and source != Source.solution(strength)
  proved require if source?.strength() is some(from) {
    strength <= from <= strength * inputs.sourcing.limit
  }

  proved require source != Source.jar or can_weigh(strength, inputs.sourcing.weighable)
  claim result.strength == strength and result.source == source
  claim result.demand.total == pooling.owed(strength, inputs.portions, inputs.settings)
  claim result.for_dilutions == for_dilutions and is_made_right(result, inputs)

  settings = inputs.settings
  demand = pooling.pool(strength, inputs.portions, settings)
  sizes = flask_picks.sizes_for(strength, source, inputs)

  // A pipette can't take the last drop of a flask, and has to be rinsed first.
  rinse: Rinse = if for_dilutions > 0 { settings.pipette_rinse } else { 0 }
  if source == Source.jar and inputs.solid is some(solid) {
    Step.weighed(strength, demand, for_dilutions, solid, sizes, settings.smallest_weighing, rinse)
  } else {
    Step(strength, demand, for_dilutions, source, sizes, rinse: rinse)
  }
}

// The guarantees that a step keeps by itself, whatever the other steps are.
spec fn is_made_right(step: Step, inputs: Inputs) -> Bool {
  guarantees.wastes_little(step, inputs.settings)
    and guarantees.has_best_flasks(step, inputs)
    and guarantees.is_diluted_right(step, inputs.settings)
    and guarantees.is_weighed_right(step, inputs)
}

pub fn drawn_from(source: Source, steps: [Step]) -> Ml {
  claim result == total_taken(source, steps)

  steps.sum(step => if step.source == source { step.taken } else { 0 })
}

pub spec fn total_taken(source: Source, steps: [Step]) -> Ml {
  claim result >= 0
  claim every step in steps { step.source != source or step.taken <= result }
  claim result == 0 or any step in steps { step.source == source and step.taken > 0 }

  steps.sum(step => if step.source == source { step.taken } else { 0 })
}

// A weak solid in a large exam can come to more milligrams than 64 bits hold.
pub fn weighed_for(steps: [Step]) -> Grams {
  claim if succeeds {
    result == total_mass(steps)
  } else {
    total_mass(steps).units > Int.max_value()
  }

  milligrams =
    steps.sum(step => step.batches.sum(batch => i128(batch.mass.units) * batch.fill.count))
  Grams.units(Int.of(milligrams) else fail TooLarge {})
}

pub spec fn total_mass(steps: [Step]) -> Grams {
  steps.sum(step => step.batches.sum(batch => batch.mass * batch.fill.count))
}
