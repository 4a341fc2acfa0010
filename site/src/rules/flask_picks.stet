// A coach's own pick of the flask to make a solution in, and when that has to be set aside.
import ./flasks { FlaskSize, FlaskSizes }
import ./inputs { Inputs }
import ./routes { Source }
import ./settings { Settings }
import ./steps { Step }
import ./units { Strength }
import ./weighing { Solid, is_heavy_enough }

// The size that's picked for each strength of one chemical. Any other strength is on Automatic.
pub type FlaskPicks = Map<Strength, FlaskSize>

// Why a pick is set aside.
pub type Obstacle = as_supplied | off_shelf | small_aliquot | small_mass

// Returns none if the solution can be made from this source in flasks of this size. An aliquot
// under 1 mL is put up with in the largest flask, as it is on Automatic.
pub fn obstacle_to(
  size: FlaskSize,
  strength: Strength,
  source: Source,
  solid: Solid?,
  settings: Settings,
) -> Obstacle? {
  claim (result is none) == can_be_used(size, strength, source, solid, settings)
  claim match result {
    some(:as_supplied) => source.strength() == strength
    some(:off_shelf) => not settings.flasks.has(size)
    some(:small_aliquot) => source.strength() is some(from) and is_under_1_ml(size, from, strength)
    some(:small_mass) => source == Source.jar and not is_weighable(size, strength, solid, settings)
    none => true
  }

  if source.strength() == strength { return :as_supplied }
  if not settings.flasks.has(size) { return :off_shelf }
  if source.strength() is some(from) {
    has_larger = settings.flasks.any(other => other > size)
    if size < steps.least_flask(from, strength) and has_larger { return :small_aliquot }
  } else if solid is not some(it) or size < it.least_flask(strength, settings.smallest_weighing) {
    return :small_mass
  }

  none
}

// The sizes that a solution may be made in: its pick alone, or else all that are on the shelf.
pub fn sizes_for(strength: Strength, source: Source?, inputs: Inputs) -> FlaskSizes {
  claim if in_force(strength, source, inputs) is some(size) {
    result == [size]
  } else {
    result == inputs.settings.flasks
  }

  size = inputs.flask_picks.get(strength) else return inputs.settings.flasks
  from = source else return inputs.settings.flasks
  obstacle = obstacle_to(size, strength, from, inputs.solid, inputs.settings)
  if obstacle is none { [size] } else { inputs.settings.flasks }
}

// A solution's pick, unless it has none or that's set aside.
pub spec fn in_force(strength: Strength, source: Source?, inputs: Inputs) -> FlaskSize? {
  size = try inputs.flask_picks.get(strength)
  if can_be_used(size, strength, try source, inputs.solid, inputs.settings) { size } else { none }
}

spec fn can_be_used(
  size: FlaskSize,
  strength: Strength,
  source: Source,
  solid: Solid?,
  settings: Settings,
) -> Bool {
  settings.flasks.has(size) and match source {
    :stock(from) | :solution(from) => {
      from != strength
        and (not is_under_1_ml(size, from, strength) or settings.flasks.all(other => other <= size))
    }
    :jar => is_weighable(size, strength, solid, settings)
  }
}

spec fn is_under_1_ml(size: FlaskSize, from: Strength, to: Strength) -> Bool {
  size.units * to.units < 100 * from.units
}

spec fn is_weighable(
  size: FlaskSize,
  strength: Strength,
  solid: Solid?,
  settings: Settings,
) -> Bool {
  solid is some(it) and is_heavy_enough(it, strength, size, settings.smallest_weighing)
}

// It's made in flasks of this size alone. They cover the students and all that's kept back, and one
// flask fewer wouldn't.
pub spec fn is_made_in(step: Step, size: FlaskSize) -> Bool {
  count = step.batches.sum(batch => batch.fill.count)
  needed = step.demand.total + step.for_dilutions + step.rinse

  (every batch in step.batches { batch.fill.size == size })
    and step.batches.size <= 1
    and step.made == size * count
    and size * (count - 1) < needed <= size * count
}
