// The Tasks tab, where the exam's tasks are picked.
import ../rules/tasks { Pieces, Portion, Task, TaskId }
import ../store
import ../words

pub view TaskCards() {
  <div class="lead">
    <p>"Tick the tasks for this exam. Each lists what one student needs to do it once."</p>
  </div>
  if store.lab.tasks.is_empty() { <p class="empty">"There are no tasks yet."</p> }
  <div class="cards">
    for id, task in store.lab.tasks { <TaskCard id={id} task={task}/> }
  </div>
}

view TaskCard(id: TaskId, task: Task) {
  <article class="paper task" class.picked={task.is_picked}>
    <header>
      <label>
        <input
          type="checkbox"
          checked={task.is_picked}
          on.change={store.change(it => it.lab.pick(id, checked))}
        />
        <span>{task.title}</span>
      </label>
    </header>
    if not task.summary.is_blank() { <p class="hint">{task.summary}</p> }
    <ul class="portions">
      for at, portion in task.portions key at { <PortionLine portion={portion}/> }
    </ul>
    <ul class="pieces">
      for at, pieces in task.pieces key at { <PiecesChip pieces={pieces}/> }
    </ul>
  </article>
}

view PortionLine(portion: Portion) {
  chemical = store.lab.chemicals.get(portion.chemical) else return

  <li>
    <span>
      <span class="drop" data-tint={chemical.tint.name}></span>
      {words.solution(portion.strength, chemical)}
    </span>
    if portion.dispenser != :poured { " " <small>{portion.dispenser.name}</small> }
    " " <b>{words.volume(portion.volume)}</b>
  </li>
}

view PiecesChip(pieces: Pieces) {
  item = store.lab.items.get(pieces.item) else return

  <li class={item.kind.name}>"{pieces.count} × {item.name}"</li>
}
