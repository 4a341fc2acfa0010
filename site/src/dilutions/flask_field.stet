// The field for a solution's flask, and the note that says why a pick is set aside.
import ../rules/flasks { FlaskSize }
import ../rules/flask_picks { Obstacle }
import ../rules/preparation { Preparation }
import ../rules/steps { Step }
import ../store
import ../words

table reason(obstacle: Obstacle) -> Str {
  :as_supplied   => "the stock is poured out as supplied"
  :off_shelf     => "that size isn't on the shelf"
  :small_aliquot => "each flask would take under 1 mL, which is too little to measure well"
  :small_mass    => "each flask would take less than the smallest weighing"
}

pub view FlaskField(preparation: Preparation, step: Step) {
  live picked_size: FlaskSize? = preparation.chemical.flask_picks.get(step.strength)

  // A pick that's off the shelf is still listed, so that it shows and Automatic can replace it.
  live sizes = {
    var listed = Set.of(store.settings.flasks)
    if @picked_size is some(size) { listed.add(size) }
    listed.keys().sorted()
  }

  fn pick_flask(size: FlaskSize?) {
    (id, strength) = (copy preparation.id, step.strength)
    store.change(it => it.lab.pick_flask(id, strength, size))
  }

  if not step.is_as_supplied() {
    <label>
      "Flask"
      <select
        aria-label="Flask for {words.solution(step.strength, preparation.chemical)}"
        value={@picked_size}
        on.change={pick_flask(value)}
      >
        <option value="">"Automatic"</option>
        for size in @sizes { <option value={size}>{words.volume(size)}</option> }
      </select>
    </label>
  }
  if @picked_size is some(size)
      and preparation.obstacle_to(size, step, store.settings) is some(why) {
    <p class="set-aside flask warning">
      "Your pick of {words.volume(size)} is set aside, because {reason(why)}."
    </p>
  }
}
