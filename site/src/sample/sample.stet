// The exam that a first visit opens with.
import ../rules/exam { Exam }
import ../rules/lab { Lab }
import ../rules/settings { Dispenser, Settings }
import ../rules/tasks { ChemicalId, ItemId, PieceCount, Pieces, Portion, PortionSize, Task }
import ../rules/units { Strength }
import ./chemicals
import ./items

pub fn exam() -> Exam {
  lab = sample_lab() catch _ { panic("the sample keeps the shelf's rules") }
  Exam { title: "Practice practical", currency: "EUR", settings: Settings {}, lab }
}

fn sample_lab() -> Lab {
  var lab = Lab()
  for (id, chemical) in chemicals.all { lab.save_chemical(id, chemical) }
  for (id, item) in items.all { lab.save_item(id, item) }
  for (id, task) in all_tasks { lab.save_task(id, task) }
  lab
}

const all_tasks: List<(tasks.TaskId, Task)> = [
  ("vitamin", vitamin_c), ("clock", iodine_clock), ("dye", blue_dye),
  ("bottles", four_bottles), ("hardness", hardness), ("lemonade", lemonade),
]

const vitamin_c = Task {
  title: "Vitamin C in juice",
  summary: "Standardize the iodine, and then titrate a filtered juice.",
  portions: [
    portion("iodine", 0.005, 90, :burette),
    portion("ascorbic", 0.005, 30, :pipette),
    portion("starch", 0.5, 6, :poured),
  ],
  pieces: [
    pieces("burette", 1), pieces("pipette", 1), pieces("conical", 3), pieces("funnel", 1),
    pieces("filter", 2), pieces("gloves", 1),
  ],
}

const iodine_clock = Task {
  title: "The iodine clock",
  summary: "Time five mixtures to find the order in iodide.",
  portions: [
    portion("iodide", 0.1, 45, :burette),
    portion("thiosulfate", 0.005, 50, :pipette),
    portion("peroxide", 1.5, 30, :poured),
    portion("citric", 0.1, 50, :poured),
    portion("starch", 0.5, 10, :poured),
  ],
  pieces: [
    pieces("burette", 1), pieces("pipette", 1), pieces("beaker", 4), pieces("cylinder", 2),
    pieces("dropper", 2),
  ],
}

const blue_dye = Task {
  title: "Blue dye in a sports drink",
  summary: "Draw a calibration line, and check it with a standard of your own.",
  portions: [
    portion("blue", 0.1, 2, :pipette),
    portion("blue", 0.008, 10, :poured),
    portion("blue", 0.005, 10, :poured),
    portion("blue", 0.002, 10, :poured),
  ],
  pieces: [pieces("pipette", 1), pieces("beaker", 1), pieces("cuvette", 6), pieces("dropper", 4)],
}

const four_bottles = Task {
  title: "Four unlabeled bottles",
  summary: "Tell them apart with only each other and pH strips.",
  portions: [
    portion("calcium", 0.1, 10, :poured),
    portion("carbonate", 0.1, 10, :poured),
    portion("citric", 0.1, 10, :poured),
    portion("iodide", 0.1, 10, :poured),
  ],
  pieces: [pieces("tube", 8), pieces("dropper", 4), pieces("strip", 4)],
}

const hardness = Task {
  title: "Hardness of tap water",
  summary: "Standardize the EDTA against calcium, and then titrate the tap.",
  portions: [
    portion("edta", 0.01, 100, :burette),
    portion("calcium", 0.01, 30, :pipette),
    portion("carbonate", 0.1, 12, :poured),
    portion("calmagite", 0.05, 2, :poured),
  ],
  pieces: [
    pieces("burette", 1), pieces("pipette", 1), pieces("conical", 3), pieces("cylinder", 1),
    pieces("dropper", 1),
  ],
  is_picked: false,
}

const lemonade = Task {
  title: "Acid in lemonade",
  summary: "Titrate a flat lemonade, and a citric acid standard to compare.",
  portions: [
    portion("carbonate", 0.05, 80, :burette),
    portion("citric", 0.02, 30, :pipette),
    portion("bromothymol", 0.04, 3, :poured),
  ],
  pieces: [pieces("burette", 1), pieces("pipette", 1), pieces("conical", 2), pieces("dropper", 1)],
  is_picked: false,
}

fn portion(
  chemical: ChemicalId,
  strength: Strength,
  volume: PortionSize,
  dispenser: Dispenser,
) -> Portion {
  Portion { chemical, strength, volume, dispenser }
}

fn pieces(item: ItemId, count: PieceCount) -> Pieces { Pieces { item, count } }
