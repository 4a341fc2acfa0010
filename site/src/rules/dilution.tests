import random
import ./flasks
import ./flask_picks as picks { FlaskPicks }
import ./routes { Choice, Sourcing }
import ./settings { Settings }
import ./shelf { Chemical, Jar, Stock }
import ./tasks { ChemicalId, Portion }

const ten_students = Settings { students: 10, repeat_percent: 0, flasks: [50, 100, 250, 1000] }

fn portion(strength: Strength, volume: tasks.PortionSize) -> Portion {
  Portion { chemical: ChemicalId("dye"), strength, volume }
}

// It's in g/L and its jar is pure, so a liter takes its strength in grams.
fn dye(stocks: [Strength], dissolves_to: Strength? = none) -> Chemical {
  Chemical {
    name: "Dye",
    unit: :grams_per_liter,
    stocks: stocks.map(strength => Stock { strength, size: 100, price: 1 }),
    jar: dissolves_to.map(most => Jar { size: 10, price: 1, dissolves_to: most }),
  }
}

fn steps_for(chemical: Chemical, portions: [Portion], settings: Settings) -> List<Step> {
  work_back(Inputs.of(chemical, portions, settings))
}

fn outline(steps: [Step]) -> List<(Strength, Ml, Source?, Ml)> {
  steps.map(step => (step.strength, step.made, step.source, step.taken))
}

test "a solution that feeds a dilution moves up a flask to cover it" {
  steps = steps_for(dye([1]), [portion(0.05, 10), portion(0.002, 25)], ten_students)
  expect outline(steps)
    == [(0.002, 250, Source.solution(0.05), 10), (0.05, 250, Source.stock(1), 12.5)]
  expect drawn_from(:stock(1), steps) == 12.5
}

test "a chain of intermediates leads back to the stock" {
  steps = steps_for(dye([1]), [portion(0.001, 100)], ten_students)
  expect outline(steps) == [
    (0.001, 1000, Source.solution(0.01), 100),
    (0.01, 250, Source.solution(0.1), 25),
    (0.1, 50, Source.stock(1), 5),
  ]
}

test "a flask that's drawn from has a pipette's rinse to spare, but the students' needn't" {
  portions = [portion(0.01, 100)]
  expect steps_for(dye([1]), portions, ten_students).map(step => step.made) == [1000, 250]

  no_rinse = Settings { ..ten_students, pipette_rinse: 0 }
  expect steps_for(dye([1]), portions, no_rinse).map(step => step.made) == [1000, 100]
}

test "a chosen source is made in enough volume for everything that's drawn from it" {
  choices = [
    Choice { strength: 0.1, source: :solution(0.5) },
    Choice { strength: 0.25, source: :solution(0.5) },
  ]
  steps = steps_for(
    Chemical { ..dye([1]), choices },
    [portion(0.1, 10), portion(0.25, 10), portion(0.5, 4)],
    ten_students,
  )
  expect (steps[2].for_dilutions, steps[2].made) == (70, 250)
}

test "a solution that's stronger than every stock isn't made, and nothing is drawn from it" {
  choices = [Choice { strength: 0.5, source: :solution(2) }]
  steps =
    steps_for(Chemical { ..dye([1]), choices }, [portion(2, 10), portion(0.5, 10)], ten_students)
  expect outline(steps) == [(0.5, 100, Source.stock(1), 50), (2, 0, none, 0)]
}

test "a solution that's weighed moves up a flask until its mass is enough, and is all water" {
  [step] = steps_for(dye([], dissolves_to: 10), [portion(0.399, 10)], ten_students)
    else panic("it's one step")
  expect (step.source, step.made, step.mass(), step.water()) == (Source.jar, 1000, 0.399, 1000)
}

test "a weighed solution that's diluted further has a pipette's rinse to spare" {
  choices = [Choice { strength: 1, source: :solution(5) }]
  steps = steps_for(
    Chemical { ..dye([], dissolves_to: 10), choices },
    [portion(1, 10), portion(5, 8)],
    ten_students,
  )
  expect outline(steps) == [(1, 100, Source.solution(5), 20), (5, 250, Source.jar, 0)]
  expect steps[1].kept_back() == 25
}

fn sources(steps: [Step]) -> List<(Strength, Source?)> {
  steps.filter(step => step.made > 0).map(step => (step.strength, step.source))
}

// The 0.004 goes around 0.04, which would then be made for the 0.002 alone.
test "with a jar, a solution that's being made anyway comes before a skipped intermediate" {
  weak = dye([], dissolves_to: 0.15)
  steps = steps_for(weak, [portion(0.002, 10), portion(0.004, 10)], ten_students)
  expect sources(steps)
    == [(0.002, Source.solution(0.004)), (0.004, Source.solution(0.15)), (0.15, Source.jar)]
}

const steep = Settings { ..ten_students, dilution_limit: 100 }

test "with no jar too, it comes before an intermediate that would be made for one solution" {
  steps = steps_for(dye([10]), [portion(0.001, 10), portion(0.002, 10)], steep)
  expect sources(steps)[0] == (0.001, Source.solution(0.002))
}

test "an intermediate that two solutions would share is made only if there's no jar" {
  portions = [portion(0.0005, 10), portion(0.001, 10), portion(0.002, 10)]
  expect sources(steps_for(dye([10]), portions, steep))[..2]
    == [(0.0005, Source.solution(0.02)), (0.001, Source.solution(0.02))]
  expect sources(steps_for(dye([], dissolves_to: 10), portions, steep))[..2]
    == [(0.0005, Source.solution(0.002)), (0.001, Source.solution(0.002))]
}

// There are only a few strengths, so that portions, stocks and the jar often meet.
const strengths: List<Strength> = [0.00004, 0.001, 0.002, 0.004, 0.02, 0.04, 0.15, 0.5, 2, 30]
type Rung = Int where 0 <= it < 10

// This goes by the list of sources, and knows nothing of the ladder. A liter, the largest flask,
// takes the strength in grams, so the dye can be weighed from 0.1 up.
test "with a jar, each solution has the first source on the list that's possible" (
  asked: Set<Rung>,
  stocked: Rung?,
  top: Rung,
  limit: settings.DilutionLimit,
) {
  most = max(strengths[top], 0.15)
  wanted = asked.keys().map(rung => strengths[rung])
  stocks: List<Strength> = if stocked is some(rung) { [strengths[rung]] } else { [] }
  steps = steps_for(
    dye(stocks, dissolves_to: most),
    wanted.map(strength => portion(strength, 10)),
    Settings { ..ten_students, dilution_limit: limit },
  )

  made = sources(steps)
  expect made.map(((strength, _)) => strength).filter(strength => wanted.has(strength))
    == wanted
      .filter(strength => strength <= most or stocks.any(stock => stock >= strength))
      .sorted()
  for (strength, source) in made {
    in_reach = made.map(((other, _)) => other).filter(other => strength < other <= strength * limit)
    if stocks.first() is some(stock) and strength <= stock <= strength * limit {
      expect source == Source.stock(stock)
    } else if 0.1 <= strength <= most {
      expect source == Source.jar
    } else {
      expect source == in_reach.max().map(other => Source.solution(other))
    }

    // An intermediate is made only for a solution that has nothing else in reach, and is a tenfold
    // step or two above it, unless it stops at the jar's limit.
    expect wanted.has(strength) or made.any(((user, its_source)) => {
      its_source == Source.solution(strength)
        and not made.any(((other, _)) => user < other < strength)
        and (strength == user * 10 or strength == user * 100 or strength == most)
    })
  }
}

// The solutions that are wanted, and all that they come from.
fn made_with(from: Map<Strength, Source?>, wanted: [Strength]) -> List<Strength> {
  var made = List<Strength>()
  for strength in from.keys() {
    if wanted.has(strength) or made.any(user => from[user] == Source.solution(strength)) {
      made.push(strength)
    }
  }

  made
}

// This starts from the plan in which each solution has its choice or else the best source in reach,
// and takes out, one at a time, each intermediate that's made for one solution that needn't have
// it.
fn slow_sources(
  wanted: [Strength],
  stock: Strength,
  choices: [Choice],
  limit: settings.DilutionLimit,
) -> List<(Strength, Source?)> {
  sourcing = Sourcing { stocks: [stock], limit, choices }
  rungs = sourcing.ladder(wanted)
  var from =
    Map.of(rungs, rung => (rung, sourcing.settle_on(rung, sourcing.sources_for(rung, rungs))))

  for rung in rungs {
    made = made_with(from, wanted)
    some(:solution(source)) = copy from[rung] else continue
    is_chosen = choices.has(Choice { strength: rung, source: :solution(source) })
    users = made.filter(user => from[user] == Source.solution(source))
    if is_chosen or wanted.has(source) or users != [rung] { continue }
    if made.last_where(other => rung < other < source) is some(other) {
      from[rung] = Source.solution(other)
    }
  }

  made_with(from, wanted).map(rung => (rung, from[rung]))
}

test "with no jar, only an intermediate for one solution alone gives way to what's made anyway" {
  close: List<Strength> = [0.0001, 0.0002, 0.0005, 0.001, 0.002, 0.005, 0.01, 0.02, 0.05, 0.2, 0.5]
  var rng = random.new(each(0..400))
  wanted = close.filter(strength => rng.below(if strength < 0.001 { 2 } else { 6 }) == 0)
  choices = close.filter(_ => rng.below(3) == 0).map(strength => {
    Choice { strength, source: :solution(close[rng.below(close.size)]) }
  })

  limit: settings.DilutionLimit = if rng.below(2) == 0 { 100 } else { 10 + rng.below(90) }
  portions = wanted.map(strength => portion(strength, 10))
  limited = Settings { ..steep, dilution_limit: limit }
  made = sources(steps_for(Chemical { ..dye([3]), choices }, portions, limited))
  expect made == slow_sources(wanted, 3, choices, limit)

  for (strength, from) in made {
    some(:solution(source)) = from else continue
    expect wanted.has(source)
      or choices.has(Choice { strength, source: :solution(source) })
      or made.count(((_, other)) => other == from) > 1
      or not made.any(((other, _)) => strength < other < source)
  }
}

fn fills(step: Step) -> Text {
  step.batches.map(batch => "{batch.fill.count} x {batch.fill.size}").join(" + ")
}

fn with_pick(chemical: Chemical, strength: Strength, size: flasks.FlaskSize) -> Chemical {
  Chemical { ..chemical, flask_picks: Map.of([strength], key => (key, size)) }
}

test "a pick takes as few flasks as will do, for its own strength alone" {
  portions = [portion(0.1, 25), portion(0.5, 25.01)]
  expect steps_for(with_pick(dye([1]), 0.1, 50), portions, ten_students).map(fills)
    == ["5 x 50.00", "1 x 1000.00"]
  expect steps_for(with_pick(dye([1]), 0.5, 50), portions, ten_students).map(fills)
    == ["1 x 250.00", "6 x 50.00"]
}

test "picked flasks cover the pipette's rinse too" {
  steps = steps_for(with_pick(dye([1]), 0.1, 100), [portion(0.01, 100)], ten_students)
  expect (steps[1].kept_back(), fills(steps[1])) == (105, "2 x 100.00")
}

test "a pick for an intermediate that's skipped doesn't bring it back" {
  steps = steps_for(with_pick(dye([10]), 0.01, 50), [portion(0.001, 10)], steep)
  expect steps.map(fills) == ["1 x 100.00", "", "1 x 100.00"]
}

type Flask = Int where 0 <= it < 6
const sizes: List<flasks.FlaskSize> = [5, 50, 100, 250, 500, 1000]

// The shelf lacks the 500 mL. A milliliter takes the dye's strength in milligrams.
test "each solution is in its picked flasks or as on Automatic, and from the same source" (
  asked: Set<Rung>,
  stocked: Rung,
  has_jar: Bool,
  picked_sizes: Map<Rung, Flask>,
  limit: settings.DilutionLimit,
) {
  portions = asked.keys().map(rung => portion(strengths[rung], 13))
  flask_picks: FlaskPicks =
    Map.of(picked_sizes.keys(), rung => (strengths[rung], sizes[picked_sizes[rung]]))
  shelf = Settings { ..ten_students, flasks: [5, 50, 100, 250, 1000], dilution_limit: limit }
  automatic = dye([strengths[stocked]], dissolves_to: if has_jar { 10 } else { none })
  steps = steps_for(Chemical { ..automatic, flask_picks }, portions, shelf)
  expect sources(steps) == sources(steps_for(automatic, portions, shelf))

  for step in steps.filter(it => it.made > 0 and not it.is_as_supplied()) {
    needed = step.demand.total + step.for_dilutions + if step.for_dilutions > 0 { 5 } else { 0 }
    will_do = shelf.flasks.filter(size => if step.source?.strength() is some(from) {
      size == 1000 or size.units * step.strength.units >= 100 * from.units
    } else {
      size.units * step.strength.units >= 10_000_000_000
    })

    if flask_picks.get(step.strength) is some(size) and will_do.has(size) {
      expect fills(step) == "{needed.units.ceil_div(size.units)} x {size}"
    } else {
      expect step.batches.map(batch => batch.fill)
        == flasks.round_up(needed, shelf.flasks, will_do[0])
    }
  }
}
