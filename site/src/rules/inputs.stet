// All that one chemical's solutions are worked out from.
import ./flask_picks { FlaskPicks }
import ./routes { Sourcing }
import ./settings { Settings }
import ./shelf { Chemical }
import ./tasks { Portion }
import ./weighing { Solid }

pub type Inputs {
  pub readonly portions: [Portion],
  pub readonly sourcing: Sourcing,
  pub readonly solid: Solid?,
  pub readonly flask_picks: FlaskPicks,
  pub readonly settings: Settings,
}
  claim @sourcing.limit == @settings.dilution_limit
  claim @sourcing.weighable == weighing.weighable_of(@solid, @settings)

pub fn Inputs.of(chemical: Chemical, portions: [Portion], settings: Settings) -> Inputs {
  // The code and its claims both start from these, so nothing may be changed or left out here.
  claim result.portions == portions and result.settings == settings
  claim result.sourcing.stocks == chemical.stock_strengths()
    and result.sourcing.choices == chemical.choices
  claim result.solid == weighing.solid_of(chemical) and result.flask_picks == chemical.flask_picks

  solid = weighing.solid_of(chemical)
  sourcing = Sourcing {
    stocks: chemical.stock_strengths(),
    weighable: weighing.weighable_of(solid, settings),
    limit: settings.dilution_limit,
    choices: chemical.choices,
  }

  Inputs { portions, sourcing, solid, flask_picks: chemical.flask_picks, settings }
}
