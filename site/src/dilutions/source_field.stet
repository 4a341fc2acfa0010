// The field for a solution's source, and the note that says that a choice is set aside.
import ../rules/preparation { Preparation }
import ../rules/steps { Step }
import ../store
import ../words

pub view SourceField(preparation: Preparation, step: Step) {
  live chosen = preparation.choice_for(step)
  live place = store.lab.chemicals.keys().find(preparation.id) else 0

  // A choice that can't be used is still listed, so that it shows and Automatic can replace it.
  live options = {
    var listed = preparation.sources_for(step)
    if @chosen is some(source) and not listed.has(source) { listed.push(source) }
    listed
  }

  fn choose(at: Int?) {
    (id, strength) = (copy preparation.id, step.strength)
    source = at.map(it => @options[it])
    store.change(it => it.lab.choose_source(id, strength, source))

    // The solution moves to another branch, where it's drawn afresh.
    Window.focus("source-{@place}-{strength.units}")
  }

  if @options.size < 2 and @chosen is none { return }
  <label>
    "Source"
    <select
      id="source-{@place}-{step.strength.units}"
      aria-label="Source of {words.solution(step.strength, preparation.chemical)}"
      value={@options.find_where(option => option == @chosen)}
      on.change={choose(value)}
    >
      <option value="">"Automatic"</option>
      for at, option in @options key at {
        <option value={at}>"From the {words.source(option, preparation.chemical)}"</option>
      }
    </select>
  </label>
  if @chosen is some(source) and source != step.source {
    <p class="set-aside source warning">
      "Your choice of the {words.source(source, preparation.chemical)} is set aside "
      "while this can't be made from it."
    </p>
  }
}
