// Puts a step of the plan into sentences for whoever makes it.
import ../rules/routes { Source }
import ../rules/shelf { Chemical }
import ../rules/steps { Batch, Step }
import ../words

pub fn for_step(step: Step, chemical: Chemical) -> List<Text> {
  // Every size of flask gets its own sentence, in order.
  claim if step.source is some(from) {
    result.size >= step.batches.size
      and every at, batch in step.batches { result[at] == for_batch(batch, from, chemical) }
  }

  // Whatever is made has a recipe, and one that's diluted further ends by saying how much that
  // takes.
  claim step.made == 0 or not result.is_empty()
  claim if step.source is not none and step.for_dilutions > 0 {
    result.last() == for_dilutions(step)
  }

  source = step.source else return []
  var sentences = step.batches.map(batch => for_batch(batch, source, chemical))

  if step.is_as_supplied() {
    stock = words.source(source, chemical)
    sentences.push("Pour out {words.volume(step.made)} of the {stock}, just as it comes.")
  }

  // No two flasks come out quite the same, and every student has to get the same solution.
  if step.batches.sum(batch => batch.fill.count) > 1 {
    sentences.push("Combine the flasks, and mix well.")
  }

  if step.for_dilutions > 0 { sentences.push(for_dilutions(step)) }
  sentences
}

fn for_dilutions(step: Step) -> Text {
  volume = words.volume(step.kept_back())
  rinse = words.volume(step.rinse)
  note = if step.rinse > 0 { " That includes a pipette rinse of {rinse}." } else { "" }
  if step.is_intermediate() {
    "This is only for the dilutions below, which take {volume}.{note}"
  } else {
    "Keep back {volume} for the dilutions below.{note}"
  }
}

fn for_batch(batch: Batch, source: Source, chemical: Chemical) -> Text {
  (count, size) = (batch.fill.count, words.volume(batch.fill.size))
  flasks = if count == 1 { "a {size} flask" } else { "each of {count} flasks of {size}" }
  if source == :jar {
    mass = words.mass(batch.mass)
    return "Weigh {mass} of the solid into {flasks}, dissolve it, and add water to the mark."
  }

  liquid = words.source(source, chemical)
  "Measure {words.volume(batch.aliquot)} of the {liquid} into {flasks}, and add water to the mark."
}

pub fn caution(step: Step) -> Text? {
  claim (result is not none)
    == (step.source != Source.jar and any batch in step.batches { batch.aliquot < 1 })

  if step.is_weighed() { return none }
  if step.batches.all(batch => batch.aliquot >= steps.smallest_aliquot) { return none }
  "That's too little to measure well. Add a larger flask, or lower the steepest dilution."
}
