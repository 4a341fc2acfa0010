// Puts a step of the plan into sentences for whoever makes it.
import ../rules/shelf { Chemical }
import ../rules/steps { Batch, Step }
import ../words

pub fn for_step(step: Step, chemical: Chemical) -> List<Text> {
  source = words.source(step.source else return [], chemical)
  var sentences = step.batches.map(batch => for_batch(batch, source))

  if step.is_as_supplied() {
    sentences.push("Pour out {words.volume(step.made)} of the {source}, just as it comes.")
  }

  // No two flasks come out quite the same, and every student has to get the same solution.
  if step.batches.sum(batch => batch.fill.count) > 1 {
    sentences.push("Combine the flasks, and mix well.")
  }

  if step.is_intermediate() {
    sentences.push(
      "This is only for the dilutions below, which take {words.volume(step.for_dilutions)}."
    )
  } else if step.for_dilutions > 0 {
    sentences.push("Keep back {words.volume(step.for_dilutions)} for the dilutions below.")
  }

  sentences
}

fn for_batch(batch: Batch, source: Str) -> Text {
  (count, size) = (batch.fill.count, words.volume(batch.fill.size))
  flasks = if count == 1 { "a {size} flask" } else { "each of {count} flasks of {size}" }
  "Measure {words.volume(batch.aliquot)} of the {source} into {flasks}, and add water to the mark."
}

pub fn caution(step: Step) -> Text? {
  if step.batches.all(batch => batch.aliquot >= steps.smallest_aliquot) { return none }
  "That's too little to measure well. Add a larger flask, or lower the steepest dilution."
}
