// Works back from what the students need of one chemical to what's drawn from its bottles and jar.
import ./inputs { Inputs }
import ./picks
import ./pooling
import ./routes { Choice, Source, Sourcing }
import ./settings { Rinse, Settings }
import ./steps {
  Step, has_measurable_aliquots, has_right_flasks, has_right_flasks_to_weigh, has_right_masses,
}
import ./tasks { Portion }
import ./units { Grams, Ml, Strength, TooLarge }
import ./weighing { can_weigh }

// Returns a step for each solution, weakest first. By the time that one is sized, all that's drawn
// from it is known, since only weaker solutions can draw from it.
pub fn work_back(inputs: Inputs) -> List<Step> {
  claim has_each_once(result, inputs.portions)
  claim every step in result { is_sized_for_all(step, result, inputs) }
  claim every step in result { has_real_source(step, result, inputs.sourcing) }
  claim every step in result {
    is_made_if_needed(step) and has_right_spare(step, inputs.settings)
  }

  claim every step in result { has_best_flasks(step, inputs) }
  claim every step in result { has_measurable_aliquots(step, inputs.settings.flasks) }
  claim every step in result { has_best_stock(step, inputs.sourcing) }
  claim every step in result { is_weighed_right(step, inputs) }
  claim every step in result { has_jar_next(step, inputs.sourcing) }
  claim follows_choices(result, inputs.sourcing)
  claim is_routed(result, inputs.portions, inputs.sourcing)
  claim every step in result {
    (step.source is not none) == inputs.sourcing.can_make(step.strength)
  }

  claim every step in result {
    not inputs.sourcing.stocks.has(step.strength) or step.is_weighed() or step.for_dilutions == 0
  }

  sourcing = inputs.sourcing
  settings = inputs.settings
  wanted = inputs.portions.map(portion => portion.strength)
  rungs = sourcing.ladder(wanted)
  skipped = sourcing.skipped_rungs(wanted, rungs)
  var steps = List<Step>()
  for at, strength in rungs {
    invariant steps.size == at and every i in 0..at { steps[i].strength == rungs[i] }
    invariant every step in steps { is_sized_for_all(step, steps, inputs) }
    invariant every step in steps { is_made_if_needed(step) and has_right_spare(step, settings) }
    invariant every step in steps { has_best_flasks(step, inputs) }
    invariant every step in steps { has_measurable_aliquots(step, settings.flasks) }
    invariant every step in steps { has_best_stock(step, sourcing) }
    invariant every step in steps { is_weighed_right(step, inputs) }
    invariant every step in steps { has_jar_next(step, sourcing) }
    invariant every step in steps { follows_choice(step, rungs, sourcing) }
    invariant every step in steps {
      step.source == route_for(step.strength, rungs, skipped, sourcing)
    }

    invariant every step in steps {
      if step.source is some(source) {
        sourcing.allows(step.strength, rungs, source)
      } else {
        not sourcing.can_make(step.strength)
      }
    }

    source = sourcing.settle_on(strength, sourcing.sources_for(strength, rungs), skipped: skipped)
    demand = pooling.pool(strength, inputs.portions, settings)
    for_dilutions = drawn_from(:solution(strength), steps)

    // A pipette can't take the last drop of a flask, and has to be rinsed first.
    margin: Rinse = if for_dilutions > 0 { settings.pipette_rinse } else { 0 }
    sizes = picks.sizes_for(strength, source, inputs)
    smallest = settings.smallest_weighing
    steps.push(
      if source == Source.jar and inputs.solid is some(solid) {
        Step.weighed(strength, demand, for_dilutions, solid, sizes, smallest, margin)
      } else {
        Step(strength, demand, for_dilutions, source, sizes, margin: margin)
      }
    )
  }

  prove steps.map(step => step.strength) == rungs
  steps
}

pub fn drawn_from(source: Source, steps: [Step]) -> Ml {
  claim result == total_taken(source, steps)

  steps.sum(step => if step.source == source { step.taken } else { 0 })
}

pub spec fn total_taken(source: Source, steps: [Step]) -> Ml {
  claim result >= 0
  claim every step in steps { step.source != source or step.taken <= result }
  claim result == 0 or any step in steps { step.source == source and step.taken > 0 }

  steps.sum(step => if step.source == source { step.taken } else { 0 })
}

// A weak solid in a large exam can come to more milligrams than 64 bits hold.
pub fn weighed_for(steps: [Step]) -> Grams {
  claim if succeeds {
    result == total_mass(steps)
  } else {
    total_mass(steps).units > Int.max_value()
  }

  milligrams =
    steps.sum(step => step.batches.sum(batch => i128(batch.mass.units) * batch.fill.count))
  Grams.units(Int.of(milligrams) else fail TooLarge {})
}

pub spec fn total_mass(steps: [Step]) -> Grams {
  steps.sum(step => step.batches.sum(batch => batch.mass * batch.fill.count))
}

// Each strength is made just once, and none that a task asks for is left out.
pub spec fn has_each_once(steps: [Step], portions: [Portion]) -> Bool {
  (every later in 0..steps.size {
    every earlier in 0..later { steps[earlier].strength < steps[later].strength }
  })
    and every portion in portions {
      any step in steps { step.strength == portion.strength }
    }
}

// A step counts every portion and every dilution, and uses only flasks that are on the shelf. That
// it makes enough for those two figures is a claim on Step.
pub spec fn is_sized_for_all(step: Step, steps: [Step], inputs: Inputs) -> Bool {
  step.demand.total == pooling.owed(step.strength, inputs.portions, inputs.settings)
    and step.for_dilutions == total_taken(:solution(step.strength), steps)
    and every batch in step.batches { inputs.settings.flasks.has(batch.fill.size) }
}

// A source is a bottle on the shelf, the jar, or a stronger solution that's really made. A solution
// goes without only if it's stronger than every stock, and than all that can be weighed.
pub spec fn has_real_source(step: Step, steps: [Step], sourcing: Sourcing) -> Bool {
  source = step.source else return sourcing.is_too_strong(step.strength)
  steepest = step.strength * sourcing.limit
  match source {
    :stock(strength) => strength <= steepest and sourcing.stocks.has(strength)
    :solution(strength) => {
      step.strength < strength <= steepest
        and any other in steps { other.strength == strength and other.source is not none }
    }
    :jar => can_weigh(step.strength, sourcing.weighable)
  }
}

// What's weighed is no stronger than the jar dissolves to, and the balance can weigh it.
pub spec fn is_weighed_right(step: Step, inputs: Inputs) -> Bool {
  if not step.is_weighed() { return true }
  solid = inputs.solid else return false
  step.strength <= solid.dissolves_to
    and has_right_masses(step, solid, inputs.settings.smallest_weighing)
}

// A solution that has a source is made just if something needs it, and then takes some of that
// source, unless it's weighed.
pub spec fn is_made_if_needed(step: Step) -> Bool {
  (step.made > 0) == (step.source is not none and step.demand.total + step.for_dilutions > 0)
    and (step.taken > 0) == (step.made > 0 and not step.is_weighed())
}

// A stock that's poured out has nothing to spare. Flasks that are drawn from have a pipette's
// rinse, and beyond that, less than one flask is left over.
pub spec fn has_right_spare(step: Step, settings: Settings) -> Bool {
  spare = step.made - step.demand.total - step.for_dilutions
  if step.made == 0 { return true }
  if step.is_as_supplied() { return spare == 0 }
  rinse = if step.for_dilutions > 0 { settings.pipette_rinse } else { 0 }
  step.margin == rinse and spare >= rinse and any size in settings.flasks { spare - rinse < size }
}

// A pick is followed for as long as it can be used. Otherwise the last flask is the smallest on the
// shelf that will do.
pub spec fn has_best_flasks(step: Step, inputs: Inputs) -> Bool {
  if picks.in_force(step.strength, step.source, inputs) is some(size) {
    return picks.is_made_in(step, size)
  }

  settings = inputs.settings
  if step.is_weighed() and inputs.solid is some(solid) {
    return has_right_flasks_to_weigh(step, solid, settings.flasks, settings.smallest_weighing)
  }

  rinse: Rinse = if step.for_dilutions > 0 { settings.pipette_rinse } else { 0 }
  has_right_flasks(step, settings.flasks, rinse)
}

// Unless the coach has chosen otherwise, a solution comes from the weakest stock that's in reach.
pub spec fn has_best_stock(step: Step, sourcing: Sourcing) -> Bool {
  source = step.source else return true
  sourcing.choices.has(Choice { strength: step.strength, source })
    or every stock in sourcing.stocks {
      if step.strength <= stock <= step.strength * sourcing.limit {
        source is :stock(best) and best <= stock
      }
    }
}

// With no stock in reach, what can be weighed is, unless the coach has chosen otherwise.
pub spec fn has_jar_next(step: Step, sourcing: Sourcing) -> Bool {
  if not can_weigh(step.strength, sourcing.weighable) { return true }
  source = step.source else return false
  source == Source.jar
    or sourcing.choices.has(Choice { strength: step.strength, source })
    or any stock in sourcing.stocks { step.strength <= stock <= step.strength * sourcing.limit }
}

// Each solution comes from what the coach chose, for as long as it may be made from that.
pub spec fn follows_choices(steps: [Step], sourcing: Sourcing) -> Bool {
  opaque

  rungs = steps.map(step => step.strength)
  every step in steps { follows_choice(step, rungs, sourcing) }
}

spec fn follows_choice(step: Step, rungs: [Strength], sourcing: Sourcing) -> Bool {
  every choice in sourcing.choices {
    if choice.strength == step.strength and sourcing.allows(step.strength, rungs, choice.source) {
      step.source is some(source)
        and sourcing.choices.has(Choice { strength: step.strength, source })
    }
  }
}

// The solutions and their sources are those of the routes, which are never told of the picks.
pub spec fn is_routed(steps: [Step], portions: [Portion], sourcing: Sourcing) -> Bool {
  opaque

  wanted = portions.map(portion => portion.strength)
  rungs = sourcing.ladder(wanted)
  skipped = sourcing.skipped_rungs(wanted, rungs)
  steps.map(step => step.strength) == rungs and every step in steps {
    step.source == route_for(step.strength, rungs, skipped, sourcing)
  }
}

spec fn route_for(
  strength: Strength,
  rungs: [Strength],
  skipped: [Strength],
  sourcing: Sourcing,
) -> Source? {
  sourcing.settle_on(strength, sourcing.sources_for(strength, rungs), skipped: skipped)
}
