// Counts the glassware and the consumables.
import ./buying { Purchase }
import ./settings { Settings }
import ./shelf { Item }
import ./tasks { ItemId, Task }

pub type Supply {
  pub readonly key id: ItemId,
  pub readonly item: Item,
  pub readonly per_student: Int,
  pub readonly needed: Int,
  pub readonly purchase: Purchase,
}
  claim @per_student >= 0 and @needed >= @per_student and (@needed > 0) == (@per_student > 0)
  claim buying.is_just_enough(@purchase, @needed - @item.in_store, @item.pack, @item.price)

// All the tasks are set out on the bench together, so each one has its own pieces.
pub spec fn on_one_bench(id: ItemId, tasks: [Task]) -> Int {
  tasks.sum(task => task.pieces.sum(pieces => if pieces.item == id { pieces.count } else { 0 }))
}

// Glassware is needed for each bench, and is washed for repeats and later sittings. A consumable is
// used up by every attempt, including a repeat.
pub spec fn is_counted(supply: Supply, tasks: [Task], settings: Settings) -> Bool {
  item = supply.item
  times = if item.kind == :glassware {
    settings.benches()
  } else {
    settings.attempts() + settings.repeats()
  }

  supply.per_student == on_one_bench(supply.id, tasks)
    and supply.needed == supply.per_student * times
    and buying.is_just_enough(supply.purchase, supply.needed - item.in_store, item.pack, item.price)
}

pub fn count(id: ItemId, item: Item, tasks: [Task], settings: Settings) -> Supply {
  claim if succeeds { result.id == id and result.item == item }
  claim if succeeds { is_counted(result, tasks, settings) }

  // Over all the sittings, no student goes without.
  claim if succeeds {
    result.needed * settings.sittings >= on_one_bench(id, tasks) * settings.attempts()
  }

  per_student =
    tasks.sum(task => task.pieces.sum(pieces => if pieces.item == id { pieces.count } else { 0 }))
  needed = match item.kind {
    :glassware => per_student * settings.benches()
    :consumable => per_student * (settings.attempts() + settings.repeats())
  }

  purchase = buying.buy(needed - item.in_store, item.pack, item.price)
  Supply { id, item, per_student, needed, purchase }
}
