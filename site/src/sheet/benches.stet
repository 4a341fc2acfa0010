// The part of the preparation sheet that says what each student is given.
import ../rules/shelf { ItemKind }
import ../rules/tasks { Pieces, Portion, Task }
import ../store
import ../words

pub view Benches() {
  live settings = store.settings

  <section>
    <h3>"Set out {@settings.benches().with_noun("bench", "benches")}"</h3>
    <p class="hint" id="routine">
      "These amounts are for one student, and include the rinses."
      if @settings.repeats() > 0 {
        " What's kept at the front covers {@settings.repeats().with_noun("repeat", "repeats")} of each task."
      }
      if @settings.sittings > 1 {
        " Between sittings, wash the glassware, and give each student fresh solutions and consumables."
      }
    </p>
    <div class="benches">
      for at, task in store.lab.picked_tasks() key at { <Bench task={task}/> }
    </div>
  </section>
}

view Bench(task: Task) {
  <div class="bench">
    <h4>{task.title}</h4>
    <ul>
      for at, portion in task.portions key at { <PortionRow portion={portion}/> }
      for at, pieces in task.pieces key at { <PiecesRow pieces={pieces}/> }
    </ul>
  </div>
}

view PortionRow(portion: Portion) {
  chemical = store.lab.chemicals[portion.chemical]
  volume = portion.volume + store.settings.rinse_for(portion.dispenser)

  <li>
    <span>{words.solution(portion.strength, chemical)}</span> " " <b>{words.volume(volume)}</b>
  </li>
}

view PiecesRow(pieces: Pieces) {
  item = store.lab.items[pieces.item]

  <li>
    <span>
      {item.name} if item.kind == ItemKind.consumable { " " <small>"(consumable)"</small> }
    </span>
    " "
    <b>"{pieces.count}"</b>
  </li>
}
