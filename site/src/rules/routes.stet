// Decides what each solution of a chemical is made from. That depends only on the strengths, so a
// route stays the same however many students there are.
import ./settings { DilutionLimit }
import ./units { Strength }

// A stock bottle or another solution, of the same chemical and this strength.
pub type Source = stock(Strength) | solution(Strength)

// A coach's own choice of what to make a solution from.
pub data Choice { strength: Strength, source: Source }

pub fn Source.strength(self) -> Strength {
  claim self == Source.stock(result) or self == Source.solution(result)

  match self {
    :stock(strength) | :solution(strength) => strength
  }
}

// Whether one step can turn `from` into `to`.
pub fn is_in_reach(from: Strength, to: Strength, limit: DilutionLimit) -> Bool {
  claim result == (to <= from <= to * limit)

  to <= from and from <= to * limit
}

pub fn can_be_made(strength: Strength, stocks: [Strength]) -> Bool {
  stocks.any(stock => stock >= strength)
}

pub spec fn is_rising(strengths: [Strength]) -> Bool {
  every later in 0..strengths.size {
    every earlier in 0..later { strengths[earlier] < strengths[later] }
  }
}

// Returns the wanted strengths, weakest first and each just once, with a tenfold intermediate above
// any that's out of reach of everything stronger.
pub fn ladder(wanted: [Strength], stocks: [Strength], limit: DilutionLimit) -> List<Strength> {
  claim is_rising(result)
  claim every strength in wanted { result.has(strength) }
  claim every rung in result { is_supplied(rung, result, stocks, limit) }

  var rungs = List<Strength>()
  var next = wanted.min()
  while next is some(rung) {
    invariant every strength in wanted {
      rungs.has(strength) or (next is some(ahead) and ahead <= strength)
    }

    invariant every done in rungs {
      is_supplied(done, wanted, stocks, limit) or rungs.has(done * 10) or next == done * 10
    }

    rungs.push(rung)
    next = if is_supplied(rung, wanted, stocks, limit) {
      wanted.filter(strength => strength > rung).min()
    } else {
      some(rung * 10)
    }
  }

  rungs
}

// A strength that can't be made at all counts too, since no intermediate would help it.
pub fn is_supplied(
  strength: Strength,
  solutions: [Strength],
  stocks: [Strength],
  limit: DilutionLimit,
) -> Bool {
  not can_be_made(strength, stocks)
    or stocks.any(stock => is_in_reach(stock, strength, limit))
    or solutions.any(other => other > strength and is_in_reach(other, strength, limit))
}

// Whether a solution may be made from this source.
pub spec fn is_allowed(
  source: Source,
  strength: Strength,
  rungs: [Strength],
  stocks: [Strength],
  limit: DilutionLimit,
) -> Bool {
  strength <= source.strength() <= strength * limit and match source {
    :stock(stock) => stocks.has(stock)
    :solution(other) => {
      other > strength and rungs.has(other) and can_be_made(other, stocks) and not stocks.has(other)
    }
  }
}

// Returns all that a solution could be made from, best first. Each step adds its own error, so
// stocks come first, from the gentlest dilution, and then solutions, from the nearest to a stock.
pub fn sources_for(
  strength: Strength,
  rungs: [Strength],
  stocks: [Strength],
  limit: DilutionLimit,
) -> List<Source> {
  claim every source: Source {
    result.has(source) == is_allowed(source, strength, rungs, stocks, limit)
  }

  claim if is_supplied(strength, rungs, stocks, limit) {
    result.is_empty() == not can_be_made(strength, stocks)
  }

  // The best is the weakest stock that's strong enough, unless that's too steep a step.
  claim every stock in stocks {
    if strength <= stock <= strength * limit {
      result.first() is some(:stock(best)) and best <= stock
    }
  }

  bottles = stocks.filter(stock => is_in_reach(stock, strength, limit)).sorted()
  solutions = rungs.filter(other => {
    other > strength
      and is_in_reach(other, strength, limit)
      and can_be_made(other, stocks)
      and not stocks.has(other)
  })

  bottles.map(stock => Source.stock(stock))
    + solutions.reversed().map(other => Source.solution(other))
}

// Returns the coach's choice while it's still one of the options, and otherwise the best of them.
pub fn choose(strength: Strength, options: [Source], choices: [Choice]) -> Source? {
  claim (result is none) == options.is_empty()
  claim if result is some(source) { options.has(source) }
  claim if options.any(source => choices.has(Choice { strength, source })) {
    result is some(source) and choices.has(Choice { strength, source })
  } else {
    result == options.first()
  }

  chosen = options.first_where(source => choices.has(Choice { strength, source }))
  if chosen is some(source) { source } else { options.first() }
}
