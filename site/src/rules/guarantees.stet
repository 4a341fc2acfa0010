// What's proved of one chemical's steps. These only describe the answer, and never run.
import ./dilution { total_taken }
import ./inputs { Inputs }
import ./flask_picks
import ./pooling
import ./routes { Choice, Source, Sourcing }
import ./settings { Rinse, Settings }
import ./steps {
  Step, has_measurable_aliquots, has_right_flasks, has_right_flasks_to_weigh, has_right_masses,
}
import ./tasks { Portion }
import ./units { Strength }
import ./weighing { can_weigh }

// These are README.md's guarantees about the solutions, in its order and under its words. Their
// definitions follow in that order too.
pub spec fn all_hold(steps: [Step], inputs: Inputs) -> Bool {
  // Matching solutions are pooled.
  is_pooled(steps, inputs.portions)
    // There's enough.
    and (every step in steps { is_enough(step, steps, inputs) })
    // Little is wasted.
    and (every step in steps { wastes_little(step, inputs.settings) })
    // Nothing is prepared from a weaker stock.
    and (every step in steps { has_real_source(step, steps, inputs.sourcing) })
    // A solution is left unmade only if it's too strong.
    and (every step in steps { is_unmade_if_too_strong(step, inputs.sourcing) })
    // The source is your choice, or else the best.
    and follows_choices(steps, inputs.sourcing)
    and (every step in steps { has_best_source(step, inputs.sourcing) })
    // A flask pick never changes a source.
    and is_routed(steps, inputs.portions, inputs.sourcing)
    // The flasks are your pick, or else the smallest that will do.
    and (every step in steps { has_best_flasks(step, inputs) })
    // The dilutions come out right.
    and (every step in steps { is_diluted_right(step, inputs.settings) })
    // The weighings come out right.
    and (every step in steps { is_weighed_right(step, inputs) })
}

// Each strength is made just once, and none that a task asks for is left out.
spec fn is_pooled(steps: [Step], portions: [Portion]) -> Bool {
  (every later in 0..steps.size {
    every earlier in 0..later { steps[earlier].strength < steps[later].strength }
  })
    and every portion in portions {
      any step in steps { step.strength == portion.strength }
    }
}

// A step counts every portion and every dilution. That it makes enough for those two figures is a
// claim on Step.
pub spec fn is_enough(step: Step, steps: [Step], inputs: Inputs) -> Bool {
  step.demand.total == pooling.owed(step.strength, inputs.portions, inputs.settings)
    and step.for_dilutions == total_taken(:solution(step.strength), steps)
}

pub spec fn wastes_little(step: Step, settings: Settings) -> Bool {
  is_made_if_needed(step) and has_right_spare(step, settings)
}

// A solution that has a source is made just if something needs it, and then takes some of that
// source, unless it's weighed.
pub spec fn is_made_if_needed(step: Step) -> Bool {
  (step.made > 0) == (step.source is not none and step.demand.total + step.for_dilutions > 0)
    and (step.taken > 0) == (step.made > 0 and not step.is_weighed())
}

// A stock that's poured out has nothing to spare. Flasks that are drawn from have a pipette's
// rinse, and beyond that, less than one flask is left over.
spec fn has_right_spare(step: Step, settings: Settings) -> Bool {
  spare = step.made - step.demand.total - step.for_dilutions
  if step.made == 0 { return true }
  if step.is_as_supplied() { return spare == 0 }
  rinse = if step.for_dilutions > 0 { settings.pipette_rinse } else { 0 }
  step.rinse == rinse and spare >= rinse and any size in settings.flasks { spare - rinse < size }
}

// A source is a bottle on the shelf, the jar, or a stronger solution that's really made. Dilutions
// go back to the bottle for a stock's strength, unless that's weighed.
pub spec fn has_real_source(step: Step, steps: [Step], sourcing: Sourcing) -> Bool {
  if sourcing.stocks.has(step.strength) and not step.is_weighed() and step.for_dilutions != 0 {
    return false
  }

  source = step.source else return true
  steepest = step.strength * sourcing.limit
  match source {
    :stock(strength) => strength <= steepest and sourcing.stocks.has(strength)
    :solution(strength) => {
      step.strength < strength <= steepest
        and any other in steps { other.strength == strength and other.source is not none }
    }
    :jar => can_weigh(step.strength, sourcing.weighable)
  }
}

pub spec fn is_unmade_if_too_strong(step: Step, sourcing: Sourcing) -> Bool {
  (step.source is none) == sourcing.is_too_strong(step.strength)
}

// Each solution comes from what the coach chose, for as long as it may be made from that.
spec fn follows_choices(steps: [Step], sourcing: Sourcing) -> Bool {
  opaque

  rungs = steps.map(step => step.strength)
  every step in steps { follows_choice(step, rungs, sourcing) }
}

pub spec fn follows_choice(step: Step, rungs: [Strength], sourcing: Sourcing) -> Bool {
  every choice in sourcing.choices {
    if choice.strength == step.strength and sourcing.allows(step.strength, rungs, choice.source) {
      step.source is some(source)
        and sourcing.choices.has(Choice { strength: step.strength, source })
    }
  }
}

pub spec fn has_best_source(step: Step, sourcing: Sourcing) -> Bool {
  has_best_stock(step, sourcing) and has_jar_next(step, sourcing)
}

// Unless the coach has chosen otherwise, a solution comes from the weakest stock that's in reach.
spec fn has_best_stock(step: Step, sourcing: Sourcing) -> Bool {
  source = step.source else return true
  sourcing.choices.has(Choice { strength: step.strength, source })
    or every stock in sourcing.stocks {
      if step.strength <= stock <= step.strength * sourcing.limit {
        source is :stock(best) and best <= stock
      }
    }
}

// With no stock in reach, what can be weighed is, unless the coach has chosen otherwise.
spec fn has_jar_next(step: Step, sourcing: Sourcing) -> Bool {
  if not can_weigh(step.strength, sourcing.weighable) { return true }
  source = step.source else return false
  source == Source.jar
    or sourcing.choices.has(Choice { strength: step.strength, source })
    or any stock in sourcing.stocks { step.strength <= stock <= step.strength * sourcing.limit }
}

// The solutions and their sources are those of the routes, which are never told of the picks.
spec fn is_routed(steps: [Step], portions: [Portion], sourcing: Sourcing) -> Bool {
  opaque

  wanted = portions.map(portion => portion.strength)
  rungs = sourcing.ladder(wanted)
  skipped = sourcing.skipped_rungs(wanted, rungs)
  steps.map(step => step.strength) == rungs and every step in steps {
    step.source == route_for(step.strength, rungs, skipped, sourcing)
  }
}

pub spec fn route_for(
  strength: Strength,
  rungs: [Strength],
  skipped: [Strength],
  sourcing: Sourcing,
) -> Source? {
  sourcing.settle_on(strength, sourcing.sources_for(strength, rungs), skipped: skipped)
}

// Only flasks that are on the shelf are used. A pick is followed for as long as it can be, and
// otherwise the last flask is the smallest that will do.
pub spec fn has_best_flasks(step: Step, inputs: Inputs) -> Bool {
  settings = inputs.settings
  if not step.batches.all(batch => settings.flasks.has(batch.fill.size)) { return false }
  if flask_picks.in_force(step.strength, step.source, inputs) is some(size) {
    return flask_picks.is_made_in(step, size)
  }

  if step.is_weighed() and inputs.solid is some(solid) {
    return has_right_flasks_to_weigh(step, solid, settings.flasks, settings.smallest_weighing)
  }

  rinse: Rinse = if step.for_dilutions > 0 { settings.pipette_rinse } else { 0 }
  has_right_flasks(step, settings.flasks, rinse)
}

// That each aliquot gives the right strength is a claim on Step.
pub spec fn is_diluted_right(step: Step, settings: Settings) -> Bool {
  has_measurable_aliquots(step, settings.flasks)
}

// What's weighed is no stronger than the jar dissolves to, and the balance can weigh it.
pub spec fn is_weighed_right(step: Step, inputs: Inputs) -> Bool {
  if not step.is_weighed() { return true }
  solid = inputs.solid else return false
  step.strength <= solid.dissolves_to
    and has_right_masses(step, solid, inputs.settings.smallest_weighing)
}
