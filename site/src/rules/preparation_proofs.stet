// What follows from a preparation's claims, in the terms that a coach relies on.
part of preparation

// The balance never finds the jars empty: the store and the order cover every weighing. With one
// jar fewer they'd fall short.
pub proof fn covers_every_weighing(preparation: Preparation) {
  spec weighed = dilution.total_mass(preparation.steps)
  claim if preparation.jar_use is some(used) and preparation.chemical.jar is some(jar) {
    left = jar.in_store + jar.size * used.purchase.packs - weighed
    left >= 0 and (used.purchase.packs == 0 or left < jar.size)
  } else {
    weighed == 0
  }
}

// What's kept back of a solution rinses the pipette and makes every dilution, with nothing over.
// The rest still serves the students.
pub proof fn keeps_back_enough(
  preparation: Preparation,
  portions: [Portion],
  settings: Settings,
  step: Step,
) {
  require is_prepared(preparation, portions, settings) and preparation.steps.has(step)

  spec aliquots = dilution.total_taken(:solution(step.strength), preparation.steps)
  claim if step.made > 0 and aliquots > 0 {
    step.kept_back() == aliquots + settings.pipette_rinse
      and step.made - step.kept_back() >= pooling.owed(step.strength, portions, settings)
  }
}

// What's left over is all that the students, the dilutions and the pipette's rinse don't need.
pub proof fn leaves_over_only_what_is_spare(
  preparation: Preparation,
  portions: [Portion],
  settings: Settings,
  step: Step,
) {
  require is_prepared(preparation, portions, settings) and preparation.steps.has(step)

  spec aliquots = dilution.total_taken(:solution(step.strength), preparation.steps)
  claim if step.made > 0 {
    rinse = if aliquots > 0 { settings.pipette_rinse } else { 0 }
    step.left_over()
      == step.made - pooling.owed(step.strength, portions, settings) - aliquots - rinse
  }
}

// A solution in picked flasks fills that size alone. They cover its students, its dilutions and the
// pipette's rinse for those, and one flask fewer wouldn't.
pub proof fn fills_just_enough_picked_flasks(
  preparation: Preparation,
  portions: [Portion],
  settings: Settings,
  step: Step,
) {
  require is_prepared(preparation, portions, settings) and preparation.steps.has(step)

  spec inputs = Inputs.of(preparation.chemical, portions, settings)
  spec aliquots = dilution.total_taken(:solution(step.strength), preparation.steps)
  claim if step.made > 0
      and flask_picks.in_force(step.strength, step.source, inputs) is some(size) {
    rinse = if aliquots > 0 { settings.pipette_rinse } else { 0 }
    needed = pooling.owed(step.strength, portions, settings) + aliquots + rinse
    step.batches.size == 1
      and step.batches[0].fill.size == size
      and size * (step.batches[0].fill.count - 1) < needed <= size * step.batches[0].fill.count
  }
}

// With any other picks, or none, every solution comes from the same source.
pub proof fn picks_change_no_source(
  one: Preparation,
  other: Preparation,
  portions: [Portion],
  settings: Settings,
) {
  require is_prepared(one, portions, settings) and is_prepared(other, portions, settings)
  require other.chemical == Chemical { ..one.chemical, flask_picks: other.chemical.flask_picks }
  claim one.steps.size == other.steps.size and every at, step in one.steps {
    step.strength == other.steps[at].strength and step.source == other.steps[at].source
  }
}

// `prepare` uses this to show that whatever is made has something to be made from.
proof fn source_is_there(step: Step, steps: [Step], bottles: [Bottle], sourcing: Sourcing) {
  require steps.has(step) and guarantees.has_real_source(step, steps, sourcing)
  require every other in steps {
    guarantees.is_made_if_needed(other)
      and other.for_dilutions == dilution.total_taken(:solution(other.strength), steps)
  }

  require bottles.size == sourcing.stocks.size and every at, bottle in bottles {
    bottle.stock.strength == sourcing.stocks[at]
      and bottle.drawn == dilution.total_taken(:stock(bottle.stock.strength), steps)
  }

  claim step.made == 0 or is_fed(step, steps, bottles)
}
