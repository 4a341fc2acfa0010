// The Tasks tab, where the exam's tasks are picked.
import icons { Icon }
import ../editor { EditButtons }
import ../ids
import ../notices
import ../rules/tasks { Pieces, Portion, Task, TaskId }
import ../store
import ../words
import ./task_editor { TaskEditor }

pub view TaskCards() {
  var editing: TaskId? = none

  <div class="lead">
    <p>"Tick the tasks for this exam. Each lists what one student needs to do it once."</p>
    <button class="primary" on.click={@editing = ids.new_task()}>
      <Icon name={icons.plus}/>"New task"
    </button>
  </div>
  if store.lab.tasks.is_empty() {
    <p class="empty">"There are no tasks yet. Add one, with what a student needs for it."</p>
  }
  <div class="cards" tabindex="-1">
    for id, task in store.lab.tasks {
      <TaskCard id={id} task={task} on.edit={@editing = id}/>
    }
  </div>
  if @editing is some(id) { <TaskEditor id={id} on.close={@editing = none}/> }
}

view TaskCard(id: TaskId, task: Task, on.edit) {
  <article class="paper task" class.picked={task.is_picked}>
    <header>
      <label>
        <input
          type="checkbox"
          checked={task.is_picked}
          on.change={store.change(it => it.lab.pick_task(id, checked))}
        />
        <span>{task.title}</span>
      </label>
      <EditButtons name={task.title} on.edit={on.edit()} on.delete={delete(id, task.title)}/>
    </header>
    if not task.summary.is_blank() { <p class="hint">{task.summary}</p> }
    <ul class="portions">
      for at, portion in task.portions key at { <PortionLine portion={portion}/> }
    </ul>
    <ul class="pieces">
      for at, pieces in task.pieces key at { <PiecesChip pieces={pieces}/> }
    </ul>
  </article>
}

fn delete(id: TaskId, title: Text) {
  store.change(it => it.lab.remove_task(id))
  notices.deleted(title)
}

view PortionLine(portion: Portion) {
  chemical = store.lab.chemicals[portion.chemical]

  <li>
    <span>
      <span class="drop" data-tint={chemical.tint.name}></span>
      "{chemical.name}, "
      <span class="strength">{words.strength(portion.strength, chemical)}</span>
    </span>
    if portion.dispenser != :poured { " " <small>{portion.dispenser.name}</small> }
    " " <b>{words.volume(portion.volume)}</b>
  </li>
}

view PiecesChip(pieces: Pieces) {
  item = store.lab.items[pieces.item]

  <li class={item.kind.name}>"{pieces.count} × {item.name}"</li>
}
