// How one solution is made: in which flasks, and with how much of its source in each.
import ./flasks { Fill, FlaskSize, FlaskSizes }
import ./pooling { Demand }
import ./routes { Source }
import ./settings { Rinse, SmallestWeighing }
import ./units { Grams, Ml, Strength }
import ./weighing { Solid, is_heavy_enough }

// An aliquot is rounded to 0.01 mL, so from this size up it's within half a percent.
pub const smallest_aliquot: Ml = 1

// Flasks of one size. Each takes an aliquot of the source, or a mass if that's the jar, and is made
// up to the mark with water.
pub data Batch { fill: Fill, aliquot: Ml = 0, mass: Grams = 0 }

// A solution with no source is one that neither a stock nor the jar can give. One whose source has
// its own strength is used as it's supplied, and needs no flasks.
pub type Step {
  pub readonly strength: Strength,
  pub readonly demand: Demand,
  pub readonly for_dilutions: Ml,
  pub readonly rinse: Rinse = 0,  // This is for the pipette that the dilutions are measured with.
  pub readonly source: Source?,
  pub readonly batches: List<Batch> = [],
  pub readonly made: Ml = 0,
  pub readonly taken: Ml = 0,  // This is how much of a liquid source it uses up.
}
  // Nothing is prepared from something weaker, and what's prepared is enough for both its uses.
  claim if @source?.strength() is some(from) { from >= @strength }
  claim if @source is not none { @made >= @demand.total + @for_dilutions + @rinse }
  claim if @source is none { @made == 0 and @taken == 0 and @batches.is_empty() }
  claim @source != Source.solution(@strength)
  claim @for_dilutions >= 0 and 0 <= @taken <= @made

  // The totals are those of the flasks, and every flask comes out at the right strength.
  claim if @source?.strength() is some(from) {
    if from == @strength {
      @batches.is_empty() and @taken == @made
    } else {
      @made == @batches.sum(batch => batch.fill.size * batch.fill.count)
        and @taken == @batches.sum(batch => batch.aliquot * batch.fill.count)
        and every batch in @batches { is_accurate(batch.aliquot, batch.fill.size, from, @strength) }
    }
  }

  // Only what comes from the jar is weighed, and nothing is measured into it.
  claim every batch in @batches {
    if @source == Source.jar { batch.aliquot == 0 and batch.mass > 0 } else { batch.mass == 0 }
  }
  claim if @source == Source.jar {
    @taken == 0 and @made == @batches.sum(batch => batch.fill.size * batch.fill.count)
  }

// The aliquot fits in its flask, and is within 0.005 mL of what c1 V1 = c2 V2 gives.
pub spec fn is_accurate(aliquot: Ml, flask: Ml, from: Strength, to: Strength) -> Bool {
  error = aliquot.units * from.units - flask.units * to.units
  0 <= aliquot <= flask and -from.units <= 2 * error <= from.units
}

// No aliquot is under 1 mL if there's a larger flask.
pub spec fn has_measurable_aliquots(step: Step, sizes: [FlaskSize]) -> Bool {
  step.is_weighed() or every batch in step.batches {
    batch.aliquot >= 1 or sizes.all(size => size <= batch.fill.size)
  }
}

// The last flask is needed, and any smaller one would either not hold the rest, or take an aliquot
// under 1 mL.
pub spec fn has_right_flasks(step: Step, sizes: [FlaskSize], rinse: Rinse) -> Bool {
  from = step.source?.strength() else return true
  last = step.batches.last() else return true
  rest = step.demand.total + step.for_dilutions + rinse - (step.made - last.fill.size)

  rest > 0 and every size in sizes {
    size >= last.fill.size or size < rest or size.units * step.strength.units < 100 * from.units
  }
}

// Every mass is at least the smallest weighing, both before it's rounded and after, and is within
// half a milligram of the exact one.
pub spec fn has_right_masses(step: Step, solid: Solid, smallest: SmallestWeighing) -> Bool {
  every batch in step.batches {
    batch.mass >= smallest
      and is_heavy_enough(solid, step.strength, batch.fill.size, smallest)
      and weighing.is_accurate(batch.mass, solid, step.strength, batch.fill.size)
  }
}

// The last flask is needed, and any smaller one would either not hold the rest, or take too little
// to weigh.
pub spec fn has_right_flasks_to_weigh(
  step: Step,
  solid: Solid,
  sizes: [FlaskSize],
  smallest: SmallestWeighing,
) -> Bool {
  last = step.batches.last() else return true
  rest = step.demand.total + step.for_dilutions + step.rinse - (step.made - last.fill.size)

  rest > 0 and every size in sizes {
    size >= last.fill.size
      or size < rest
      or not is_heavy_enough(solid, step.strength, size, smallest)
  }
}

// `rinse` is for the pipette, and has to be there on top of all that's drawn from the flasks.
pub fn Step.new(
  strength: Strength,
  demand: Demand,
  for_dilutions: Ml,
  source: Source?,
  sizes: FlaskSizes,
  rinse: Rinse = 0,
) -> Step {
  require source is not some(it) or (it.strength() is some(from) and from >= strength)
  require source != Source.solution(strength) and for_dilutions >= 0
  claim result.strength == strength and result.source == source
  claim result.demand == demand and result.for_dilutions == for_dilutions
  claim every batch in result.batches { sizes.has(batch.fill.size) }
  claim if not result.batches.is_empty() {
    spare = result.made - demand.total - for_dilutions - rinse
    result.rinse == rinse and spare >= 0 and any size in sizes { spare < size }
  }

  claim has_measurable_aliquots(result, sizes) and has_right_flasks(result, sizes, rinse)
  claim if result.is_as_supplied() { result.made == demand.total + for_dilutions }

  // Nothing is made that nobody needs.
  claim if demand.total + for_dilutions + rinse == 0 { result.made == 0 }

  // Up to the steepest dilution that can be set, no aliquot is rounded down to nothing.
  claim if source?.strength() is some(from) and from <= strength * 100 {
    every batch in result.batches { batch.aliquot > 0 }
  }

  claim if source?.strength() is some(from) and from <= strength * 100 and result.made > 0 {
    result.taken > 0
  }

  from = source?.strength() else return Step { strength, demand, for_dilutions, source }
  if from == strength {
    poured = demand.total + for_dilutions
    return Step { strength, demand, for_dilutions, source, made: poured, taken: poured }
  }

  needed = demand.total + for_dilutions + rinse
  batches = flasks.round_up(needed, sizes, least_flask(from, strength)).map(fill => {
    Batch { fill, aliquot: aliquot_for(fill.size, from, strength) }
  })

  made = batches.sum(batch => batch.fill.size * batch.fill.count)
  taken = batches.sum(batch => batch.aliquot * batch.fill.count)
  Step { strength, demand, for_dilutions, rinse, source, batches, made, taken }
}

// A solution that's weighed from the jar, with a weighing for each flask.
pub fn Step.weighed(
  strength: Strength,
  demand: Demand,
  for_dilutions: Ml,
  solid: Solid,
  sizes: FlaskSizes,
  smallest: SmallestWeighing,
  rinse: Rinse,
) -> Step {
  require for_dilutions >= 0
  proved require any size in sizes { is_heavy_enough(solid, strength, size, smallest) }
  claim result.strength == strength and result.source == Source.jar and result.rinse == rinse
  claim result.demand == demand and result.for_dilutions == for_dilutions
  claim every batch in result.batches { sizes.has(batch.fill.size) }
  claim if demand.total + for_dilutions + rinse == 0 {
    result.made == 0
  } else {
    any size in sizes { result.made - demand.total - for_dilutions - rinse < size }
  }

  claim has_right_masses(result, solid, smallest)
  claim has_right_flasks_to_weigh(result, solid, sizes, smallest)

  needed = demand.total + for_dilutions + rinse
  batches = flasks.round_up(needed, sizes, solid.least_flask(strength, smallest))
    .map(fill => { Batch { fill, mass: solid.mass_for(strength, fill.size) } })

  made = batches.sum(batch => batch.fill.size * batch.fill.count)
  Step { strength, demand, for_dilutions, rinse, source: Source.jar, batches, made }
}

// The least volume that takes the smallest aliquot.
pub fn least_flask(from: Strength, to: Strength) -> Ml {
  Ml.units((smallest_aliquot.units * from.units).ceil_div(to.units))
}

fn aliquot_for(flask: FlaskSize, from: Strength, to: Strength) -> Ml {
  require from >= to
  claim is_accurate(result, flask, from, to)

  Ml.units((2 * flask.units * to.units + from.units) / (2 * from.units))
}

// As for a bottle, this includes the pipette's rinse.
pub fn Step.needed(self) -> Ml { @demand.total + @for_dilutions + @rinse }

pub fn Step.kept_back(self) -> Ml { @for_dilutions + @rinse }

pub fn Step.left_over(self) -> Ml { max(@made - @needed(), 0) }

pub fn Step.mass(self) -> Grams { @batches.sum(batch => batch.mass * batch.fill.count) }

pub fn Step.water(self) -> Ml { @made - @taken }

pub fn Step.is_as_supplied(self) -> Bool { @source == Source.stock(@strength) }

pub fn Step.is_weighed(self) -> Bool { @source == Source.jar }

// No student gets an intermediate. It's made only to be diluted.
pub fn Step.is_intermediate(self) -> Bool { @demand.total == 0 }
