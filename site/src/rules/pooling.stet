// Adds up the portions of one chemical, from all the tasks, into one demand for each strength.
import ./settings { Settings }
import ./tasks { Portion }
import ./units { Ml, Strength }

// What the students need of one solution, over all the sittings.
pub data Demand { attempts: Ml, rinsing: Ml, repeats: Ml, total: Ml }
  where attempts >= 0 and rinsing >= 0 and repeats >= 0 and total == attempts + rinsing + repeats

// What it takes to give everyone one portion. A repeat is made with glassware that's already been
// rinsed, so it has no rinse of its own.
pub spec fn for_everyone(portion: Portion, settings: Settings) -> Ml {
  portion.volume * (settings.attempts() + settings.repeats())
    + settings.rinse_for(portion.dispenser) * settings.attempts()
}

pub spec fn owed(strength: Strength, portions: [Portion], settings: Settings) -> Ml {
  portions.sum(portion => if portion.strength == strength {
    for_everyone(portion, settings)
  } else {
    0
  })
}

pub fn pool(strength: Strength, portions: [Portion], settings: Settings) -> Demand {
  claim result.total == owed(strength, portions, settings)

  var attempts = Ml(0), rinsing = Ml(0), repeats = Ml(0)
  for portion in portions {
    if portion.strength != strength { continue }
    attempts += portion.volume * settings.attempts()
    rinsing += settings.rinse_for(portion.dispenser) * settings.attempts()
    repeats += portion.volume * settings.repeats()
  }

  Demand { attempts, rinsing, repeats, total: attempts + rinsing + repeats }
}
