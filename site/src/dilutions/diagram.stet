// The Dilutions tab, which draws each stock bottle with the solutions that branch from it.
import ../rules/plan { Plan }
import ../rules/preparation { Bottle, Preparation }
import ../rules/routes { Source }
import ../rules/steps { Step }
import ../rules/units { Strength }
import ../store
import ../words
import ./shares { Shares }
import ./vessels { BottlePicture, FlaskPicture }

// A tree of any depth could use up the browser's stack, so a longer chain goes on in another tree.
const levels_in_a_tree = 20

pub view Dilutions(plan: Plan) {
  live preparations = plan.in_use()

  <div class="lead">
    <p>"Each bottle feeds the solutions that branch from it. The figures are in mL."</p>
  </div>
  if @preparations.is_empty() { <p class="empty">"There's nothing to make yet."</p> }
  <div class="families">
    for preparation in @preparations { <Family preparation={preparation}/> }
  </div>
}

view Family(preparation: Preparation) {
  chemical = preparation.chemical

  <section class="paper family" data-tint={chemical.tint.name}>
    <h2>{chemical.name} " " <small>{chemical.formula}</small></h2>
    for bottle in preparation.opened() key bottle.stock.strength {
      <div class="tree">
        <StockNode preparation={preparation} bottle={bottle}/>
        <Branches
          preparation={preparation}
          source={:stock(bottle.stock.strength)}
          stock={bottle.stock.strength}
        />
      </div>
      for strength in continued(preparation, bottle.stock.strength) {
        <div class="tree">
          <div class="stock">
            <b>{words.strength(strength, chemical)}</b>
            <small>"from above"</small>
          </div>
          <Branches
            preparation={preparation}
            source={:solution(strength)}
            stock={bottle.stock.strength}
          />
        </div>
      }
    }
  </section>
}

// The solutions that are on the last level of one of a stock's trees, and are diluted further.
fn continued(preparation: Preparation, stock: Strength) -> List<Strength> {
  var found = List<Strength>(), steps = preparation.made_from(:stock(stock)), level = 1
  while not steps.is_empty() {
    sources = steps.filter(step => step.for_dilutions > 0).map(step => step.strength)
    if level % levels_in_a_tree == 0 { found.extend(sources) }
    steps = sources.flat_map(strength => preparation.made_from(:solution(strength)))
    level += 1
  }

  found
}

view StockNode(preparation: Preparation, bottle: Bottle) {
  packs = bottle.purchase.packs

  <div class="stock">
    <BottlePicture/>
    <b>{words.strength(bottle.stock.strength, preparation.chemical)}</b>
    <small>
      if packs == 0 { "from the store" } else { "buy {packs} × {words.volume(bottle.stock.size)}" }
    </small>
  </div>
}

// `stock` is the strength of the bottle at the root of the tree.
view Branches(preparation: Preparation, source: Source, stock: Strength, level: Int = 1) {
  live steps = preparation.made_from(source)

  if @steps.is_empty() { return }
  <ul class="branches">
    for step in @steps key step.strength {
      <li>
        <span class="pipe">{words.number(step.taken)}</span>
        <SolutionNode preparation={preparation} step={step} stock={stock}/>
        if level < levels_in_a_tree {
          <Branches
            preparation={preparation}
            source={:solution(step.strength)}
            stock={stock}
            level={level + 1}
          />
        }
      </li>
    }
  </ul>
}

view SolutionNode(preparation: Preparation, step: Step, stock: Strength) {
  <div class="solution" class.intermediate={step.is_intermediate()}>
    <header>
      <FlaskPicture dilution={F64(stock) / F64(step.strength)}/>
      <div>
        <h3>{words.strength(step.strength, preparation.chemical)}</h3>
        <p class="flasks">
          if step.is_as_supplied() {
            "As supplied"
          } else {
            "{step.batches.map(batch => words.fill_of(batch.fill)).join(" + ")}"
          }
        </p>
        if step.is_intermediate() { <span class="badge">"Intermediate"</span> }
      </div>
    </header>
    <Shares step={step}/>
    <SourcePicker preparation={preparation} step={step}/>
  </div>
}

view SourcePicker(preparation: Preparation, step: Step) {
  live options = preparation.sources_for(step, store.settings)
  live place = store.lab.chemicals.keys().find(preparation.id) else 0

  fn choose(at: Int) {
    (id, strength) = (copy preparation.id, step.strength)
    source = @options.get(at) else return
    store.change(it => it.lab.choose_source(id, strength, source))

    // The solution moves to another branch, where it's drawn afresh.
    Window.focus("source-{@place}-{strength.units}")
  }

  if @options.size < 2 { return }
  <select
    id="source-{@place}-{step.strength.units}"
    aria-label="Source of {words.solution(step.strength, preparation.chemical)}"
    value={@options.find_where(option => option == step.source) else 0}
    on.change={choose(value)}
  >
    for at, option in @options key at {
      <option value={at}>"From the {words.source(option, preparation.chemical)}"</option>
    }
  </select>
}
