// A document that's shown as a sheet of paper, and is all that's printed.
import icons { Icon }
import ./rules/plan { Plan }
import ./store
import ./words

pub view Printout(title: Str, children: view()) {
  live picked_tasks = store.lab.picked_tasks()

  <article class="paper printout">
    <header>
      <h2>{title}</h2>
      <p>
        if not store.exam.title.is_blank() { <strong>{store.exam.title}</strong> " · " }
        {words.attendance(store.settings)}
      </p>
      <p class="hint">{@picked_tasks.map(task => task.title).join(" · ")}</p>
    </header>
    if @picked_tasks.is_empty() {
      <p class="empty">"Pick a task, and this will fill in."</p>
    } else {
      children()
    }
  </article>
}

// This goes under a list of the stocks that are needed.
pub view RinseNote(plan: Plan) {
  if not plan.rinses_a_stock() { return }
  <p class="hint rinse-note">
    "The volumes needed include a pipette rinse of {words.volume(store.settings.pipette_rinse)} "
    "for each stock that's measured into a flask."
  </p>
}

pub view PrintButton() {
  <button class="primary" on.click={Window.print()}><Icon name={icons.printer}/>"Print"</button>
}
