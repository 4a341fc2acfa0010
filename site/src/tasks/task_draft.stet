// A task while it's in the editor, where its rows may be only partly filled in.
import unicode
import ../drafts { Unfinished }
import ../numbers { Entry }
import ../rules/settings { Dispenser }
import ../rules/tasks { ChemicalId, ItemId, PieceCount, Pieces, Portion, PortionSize, Task }
import ../rules/units { Name, Strength }

pub data PortionRow {
  key number: Int,
  chemical: ChemicalId? = none,
  strength: Entry<Strength> = Entry {},
  volume: Entry<PortionSize> = Entry {},
  dispenser: Dispenser = :poured,
}

pub data PiecesRow {
  key number: Int,
  item: ItemId? = none,
  count: Entry<PieceCount> = numbers.piece_count.entry(1),
}

pub data TaskDraft {
  title: Text = "",
  summary: Text = "",
  portions: List<PortionRow> = [],
  pieces: List<PiecesRow> = [],
}

pub fn TaskDraft.of(task: Task) -> TaskDraft {
  claim has_same_rows(result, task)

  portions = List.filled_by(task.portions.size, number => {
    Portion { chemical, strength, volume, dispenser } = task.portions[number]
    PortionRow {
      number,
      chemical,
      strength: numbers.strength.entry(strength),
      volume: numbers.portion_size.entry(volume),
      dispenser,
    }
  })

  pieces = List.filled_by(task.pieces.size, number => {
    Pieces { item, count } = task.pieces[number]
    PiecesRow { number, item, count: numbers.piece_count.entry(count) }
  })

  TaskDraft { title: task.title, summary: task.summary, portions, pieces }
}

pub fn TaskDraft.add_portion(edit self, chemical: ChemicalId?) {
  @portions.push(PortionRow { number: (@portions.last()?.number else 0) + 1, chemical })
}

pub fn TaskDraft.add_pieces(edit self, item: ItemId?) {
  @pieces.push(PiecesRow { number: (@pieces.last()?.number else 0) + 1, item })
}

// The editor doesn't show whether the task is picked, so that's kept from the one that's `saved`.
pub fn TaskDraft.finish(self, saved: Task?) -> Task {
  claim if succeeds {
    has_same_rows(self, result) and result.is_picked == (saved?.is_picked else true)
  }

  @task(is_picked: saved?.is_picked else true) else {
    drafts.check_name(@title)
    fail Unfinished { problem: "Fill in each row, or remove it." }
  }
}

// Returns none if anything is unfinished, so that no row is ever dropped unseen.
fn TaskDraft.task(self, is_picked: Bool) -> Task? {
  claim if result is some(task) { has_same_rows(self, task) and task.is_picked == is_picked }

  portions = @portions.filter_map(row => {
    Portion {
      chemical: try row.chemical,
      strength: try row.strength.number,
      volume: try row.volume.number,
      dispenser: row.dispenser,
    }
  })

  pieces = @pieces.filter_map(row => Pieces { item: try row.item, count: try row.count.number })
  if portions.size != @portions.size or pieces.size != @pieces.size { return none }

  Task {
    title: try Name.of(unicode.trim(@title)),
    summary: unicode.trim(@summary),
    portions,
    pieces,
    is_picked,
  }
}

spec fn has_same_rows(draft: TaskDraft, task: Task) -> Bool {
  task.portions.size == draft.portions.size
    and task.pieces.size == draft.pieces.size
    and (every at, portion in task.portions {
      row = draft.portions[at]
      row.chemical == portion.chemical
        and row.strength.number == portion.strength
        and row.volume.number == portion.volume
        and row.dispenser == portion.dispenser
    })
    and every at, pieces in task.pieces {
      draft.pieces[at].item == pieces.item and draft.pieces[at].count.number == pieces.count
    }
}

test "any task comes back from the editor with the rows that it had" (task: Task) {
  title = Name.of(unicode.trim(task.title)) else return
  expect TaskDraft.of(task).finish(task)
    == Task { ..task, title, summary: unicode.trim(task.summary) }
}
