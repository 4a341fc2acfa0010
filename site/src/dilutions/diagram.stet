// The Dilutions tab, which draws each bottle and jar with the solutions that branch from it.
import ../rules/plan { Plan }
import ../rules/preparation { Preparation }
import ../rules/routes { Source }
import ../rules/steps { Step }
import ../rules/units { Strength }
import ../words
import ./flask_field { FlaskField }
import ./shares { Shares }
import ./source_field { SourceField }
import ./vessels { BottlePicture, FlaskPicture, JarPicture }

// A tree of any depth could use up the browser's stack, so a longer chain goes on in another tree.
const levels_in_a_tree = 20

pub view Dilutions(plan: Plan) {
  live preparations = plan.in_use()

  <div class="lead">
    <p>"Each bottle or jar feeds the solutions that branch from it. Plain figures are in mL."</p>
  </div>
  if @preparations.is_empty() { <p class="empty">"There's nothing to make yet."</p> }
  <div class="families">
    for preparation in @preparations { <Family preparation={preparation}/> }
  </div>
}

view Family(preparation: Preparation) {
  chemical = preparation.chemical

  <section class="paper family" data-tint={chemical.tint.name}>
    <h2>{chemical.name} " " <small>{chemical.formula}</small></h2>
    for bottle in preparation.opened() key bottle.stock.strength {
      strength = bottle.stock.strength
      <Trees preparation={preparation} root={:stock(strength)} strongest={strength}>
        <RootNode
          label={words.strength(strength, chemical)}
          size={words.volume(bottle.stock.size)}
          packs={bottle.purchase.packs}
        >
          <BottlePicture/>
        </RootNode>
      </Trees>
    }
    if preparation.jar_use is some(used) {
      <Trees preparation={preparation} root={:jar} strongest={used.jar.dissolves_to}>
        <RootNode label="Solid" size={words.mass(used.jar.size)} packs={used.purchase.packs}>
          <JarPicture/>
        </RootNode>
      </Trees>
    }
  </section>
}

// All that comes from one bottle or jar, which is drawn by `children`.
view Trees(preparation: Preparation, root: Source, strongest: Strength, children: view()) {
  <div class="tree">
    children()
    <Branches preparation={preparation} source={root} strongest={strongest}/>
  </div>
  for strength in continued(preparation, root) {
    <div class="tree">
      <div class="stock">
        <b>{words.strength(strength, preparation.chemical)}</b>
        <small>"from above"</small>
      </div>
      <Branches preparation={preparation} source={:solution(strength)} strongest={strongest}/>
    </div>
  }
}

// The solutions that are on the last level of one of a root's trees, and are diluted further.
fn continued(preparation: Preparation, root: Source) -> List<Strength> {
  var found = List<Strength>(), steps = preparation.made_from(root), level = 1
  while not steps.is_empty() {
    sources = steps.filter(step => step.for_dilutions > 0).map(step => step.strength)
    if level % levels_in_a_tree == 0 { found.extend(sources) }
    steps = sources.flat_map(strength => preparation.made_from(:solution(strength)))
    level += 1
  }

  found
}

// A bottle or a jar, whose picture is `children`. It says how many of that `size` to buy.
view RootNode(label: Str, size: Str, packs: Int, children: view()) {
  <div class="stock">
    children()
    <b>{label}</b>
    <small>
      if packs == 0 { "from the store" } else { "buy {packs} × {size}" }
    </small>
  </div>
}

// `strongest` is the most that the bottle or jar at the root of the tree can give.
view Branches(preparation: Preparation, source: Source, strongest: Strength, level: Int = 1) {
  live steps = preparation.made_from(source)

  if @steps.is_empty() { return }
  <ul class="branches">
    for step in @steps key step.strength {
      <li>
        <span class="pipe">
          {if step.is_weighed() { words.mass(step.mass()) } else { words.number(step.taken) }}
        </span>
        <SolutionNode preparation={preparation} step={step} strongest={strongest}/>
        if level < levels_in_a_tree {
          <Branches
            preparation={preparation}
            source={:solution(step.strength)}
            strongest={strongest}
            level={level + 1}
          />
        }
      </li>
    }
  </ul>
}

view SolutionNode(preparation: Preparation, step: Step, strongest: Strength) {
  <div class="solution" class.intermediate={step.is_intermediate()}>
    <header>
      <FlaskPicture dilution={F64(strongest) / F64(step.strength)}/>
      <div>
        <h3>{words.strength(step.strength, preparation.chemical)}</h3>
        <p class="flasks">
          if step.is_as_supplied() {
            "As supplied"
          } else {
            "{step.batches.map(batch => words.fill_of(batch.fill)).join(" + ")}"
          }
        </p>
        if step.is_intermediate() { <span class="badge">"Intermediate"</span> }
      </div>
    </header>
    <Shares step={step}/>
    <SourceField preparation={preparation} step={step}/>
    <FlaskField preparation={preparation} step={step}/>
  </div>
}
