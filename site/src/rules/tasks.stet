// A task of the exam, with what one student needs to do it once.
import ./settings { Dispenser }
import ./units { Ml, Name, Strength }

pub type ChemicalId = distinct Text
pub type ItemId = distinct Text
pub type TaskId = distinct Text

pub type PortionSize = Ml where 0 < it <= 1000
pub type PieceCount = Int where 1 <= it <= 100

// One student's share of a solution.
pub data Portion {
  chemical: ChemicalId,
  strength: Strength,
  volume: PortionSize,
  dispenser: Dispenser = :poured,
}

// One student's share of a kind of glassware, or of a consumable.
pub data Pieces { item: ItemId, count: PieceCount }

pub data Task {
  title: Name,
  summary: Text = "",
  portions: List<Portion> = [],
  pieces: List<Pieces> = [],
  is_picked: Bool = true,
}

pub fn Task.uses_chemical(self, id: ChemicalId) -> Bool {
  @portions.any(portion => portion.chemical == id)
}

pub fn Task.uses_item(self, id: ItemId) -> Bool { @pieces.any(pieces => pieces.item == id) }
