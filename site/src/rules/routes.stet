// Decides what each solution of a chemical is made from. That depends only on the strengths, so a
// route stays the same however many students there are.
import ./settings { DilutionLimit }
import ./units { Concentration, Strength }
import ./weighing { Weighable, can_weigh }

// A stock bottle or another solution, of the same chemical and this strength, or its jar of solid.
pub type Source = stock(Strength) | solution(Strength) | jar

// A coach's own choice of what to make a solution from.
pub data Choice { strength: Strength, source: Source }

// What decides where one chemical's solutions come from. It leaves out the students and the flask
// picks, so neither can change a source.
pub data Sourcing {
  stocks: List<Strength> = [],
  weighable: Weighable? = none,
  limit: DilutionLimit,
  choices: List<Choice> = [],
}

// A solid has no strength.
pub fn Source.strength(self) -> Strength? {
  claim if result is some(strength) {
    self == Source.stock(strength) or self == Source.solution(strength)
  } else {
    self == Source.jar
  }

  match self {
    :stock(strength) | :solution(strength) => strength
    :jar => none
  }
}

// Whether one step can turn `from` into `to`.
pub fn is_in_reach(from: Strength, to: Strength, limit: DilutionLimit) -> Bool {
  claim result == (to <= from <= to * limit)

  to <= from and from <= to * limit
}

// One that's too weak to weigh can still be diluted from one that isn't.
pub fn Sourcing.can_make(self, strength: Strength) -> Bool {
  claim result == not @is_too_strong(strength)

  @stocks.any(stock => stock >= strength)
    or (@weighable is some(range) and range.strongest >= strength)
}

// It's stronger than every stock, and than all that can be weighed.
pub spec fn Sourcing.is_too_strong(self, strength: Strength) -> Bool {
  (every stock in @stocks { stock < strength })
    and (@weighable is not some(range) or range.strongest < strength)
}

pub spec fn is_rising(strengths: [Strength]) -> Bool {
  every later in 0..strengths.size {
    every earlier in 0..later { strengths[earlier] < strengths[later] }
  }
}

// Returns the rungs, which are the wanted strengths, weakest first and each just once, with a
// tenfold intermediate above any that can't be weighed and is out of reach of everything stronger.
pub fn Sourcing.ladder(self, wanted: [Strength]) -> List<Strength> {
  claim is_rising(result)
  claim every strength in wanted { result.has(strength) }
  claim every rung in result { @is_supplied(rung, result) }

  var rungs = List<Strength>()
  var next = wanted.min()
  while next is some(rung) {
    invariant every strength in wanted {
      rungs.has(strength) or (next is some(ahead) and ahead <= strength)
    }

    invariant every done in rungs {
      @is_supplied(done, wanted) or rungs.has(@step_up(done)) or next == @step_up(done)
    }

    rungs.push(rung)
    next = if @is_supplied(rung, wanted) {
      wanted.filter(strength => strength > rung).min()
    } else {
      some(@step_up(rung))
    }
  }

  rungs
}

// A step that would cross the strength that the jar dissolves to stops there.
fn Sourcing.step_up(self, rung: Strength) -> Concentration {
  if @weighable is some(range) and rung < range.strongest {
    min(rung * 10, range.strongest)
  } else {
    rung * 10
  }
}

// A strength that can't be made at all counts too, since no intermediate would help it.
pub fn Sourcing.is_supplied(self, strength: Strength, solutions: [Strength]) -> Bool {
  not @can_make(strength)
    or @stocks.any(stock => is_in_reach(stock, strength, @limit))
    or can_weigh(strength, @weighable)
    or solutions.any(other => {
      other > strength and is_in_reach(other, strength, @limit) and @can_make(other)
    })
}

// A file may have several choices for one solution, so the jar has to be the only one.
pub fn Sourcing.is_weighed_by_choice(self, strength: Strength) -> Bool {
  can_weigh(strength, @weighable)
    and @choices.has(Choice { strength, source: :jar })
    and @choices.all(choice => choice.strength != strength or choice.source == :jar)
}

// Whether a solution may be made from this source.
pub spec fn Sourcing.allows(self, strength: Strength, rungs: [Strength], source: Source) -> Bool {
  match source {
    :stock(stock) => strength <= stock <= strength * @limit and @stocks.has(stock)
    :solution(other) => {
      strength < other <= strength * @limit
        and rungs.has(other)
        and @can_make(other)
        and (not @stocks.has(other) or @is_weighed_by_choice(other))
    }
    :jar => can_weigh(strength, @weighable)
  }
}

// Returns all that a solution could be made from, best first. Each step adds its own error, so
// stocks come first, from the gentlest dilution, then the jar, and then solutions, from the
// strongest. Dilutions go back to the bottle for a stock's strength, unless that's weighed.
pub fn Sourcing.sources_for(self, strength: Strength, rungs: [Strength]) -> List<Source> {
  claim every source: Source { result.has(source) == @allows(strength, rungs, source) }
  claim if @is_supplied(strength, rungs) { result.is_empty() == not @can_make(strength) }

  // The best is the weakest stock that's strong enough, unless that's too steep a step.
  claim every stock in @stocks {
    if strength <= stock <= strength * @limit {
      result.first() is some(:stock(best)) and best <= stock
    }
  }

  // The next best is the jar.
  claim if can_weigh(strength, @weighable) {
    result.first() == Source.jar or any stock in @stocks { strength <= stock <= strength * @limit }
  }

  bottles = @stocks.filter(stock => is_in_reach(stock, strength, @limit)).sorted()
  solutions = rungs.filter(other => {
    other > strength
      and is_in_reach(other, strength, @limit)
      and @can_make(other)
      and (not @stocks.has(other) or @is_weighed_by_choice(other))
  })

  jars: List<Source> = if can_weigh(strength, @weighable) { [:jar] } else { [] }
  bottles.map(stock => Source.stock(stock))
    + jars
    + solutions.reversed().map(other => Source.solution(other))
}

// Returns the intermediates that no solution has to be made from, so that one that could come from
// something that's being made anyway doesn't bring them back. With no jar, one that's the best
// source of two solutions isn't skipped either.
pub fn Sourcing.skipped_rungs(self, wanted: [Strength], rungs: [Strength]) -> List<Strength> {
  var skipped = rungs.filter(rung => not wanted.has(rung)), best_sources = Set<Source>()
  for rung in rungs {
    if skipped.is_empty() or skipped.has(rung) { continue }
    options = @sources_for(rung, rungs)
    source = @settle_on(rung, options, skipped: skipped)
    skipped.retain(other => source != Source.solution(other))

    if @weighable is none and @settle_on(rung, options) is some(best) {
      if best_sources.has(best) { skipped.retain(other => best != Source.solution(other)) }
      best_sources.add(best)
    }
  }

  skipped
}

// Returns the coach's choice while it's still one of the options, and otherwise the best of them. A
// solution that's skipped is the last resort.
pub fn Sourcing.settle_on(
  self,
  strength: Strength,
  options: [Source],
  skipped: [Strength] = [],
) -> Source? {
  claim (result is none) == options.is_empty()
  claim if result is some(source) { options.has(source) }
  claim if options.any(source => @choices.has(Choice { strength, source })) {
    result is some(source) and @choices.has(Choice { strength, source })
  } else {
    result == options.first() or (options.first() is some(:solution(best)) and skipped.has(best))
  }

  chosen = options.first_where(source => @choices.has(Choice { strength, source }))
  if chosen is some(source) { return source }
  at_hand = options.first_where(source => source is not :solution(other) or not skipped.has(other))
  if at_hand is some(source) { source } else { options.first() }
}
