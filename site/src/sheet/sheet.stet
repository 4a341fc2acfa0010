// The Preparation tab, which is the sheet for the technician to work from.
import ../printout { PrintButton, Printout, RinseNote }
import ../rules/plan { Plan }
import ../rules/preparation { Preparation }
import ../rules/shelf { Chemical }
import ../rules/steps { Step }
import ../store
import ../words
import ./benches { Benches }
import ./contents { Opened }
import ./instructions

pub view Sheet(plan: Plan) {
  live jobs = contents.jobs(plan)

  <div class="lead">
    <p>"Work down the sheet. Each solution comes after the one that it's made from."</p>
    <PrintButton/>
  </div>
  <Printout title="Preparation sheet">
    if not @jobs.is_empty() {
      <Gather plan={plan}/>
      <section>
        <h3>"Make the solutions"</h3>
        <ol class="jobs">
          for at, job in @jobs key at { <Job step={job.step} chemical={job.chemical}/> }
        </ol>
      </section>
    }
    <Benches/>
  </Printout>
}

view Gather(plan: Plan) {
  live stocks = contents.stocks(plan)
  live solids = contents.solids(plan)
  live fills = plan.fills()
  live water = plan.solutions().sum(step => step.water())

  <section>
    <h3>"Gather"</h3>
    <dl class="gather">
      if not @stocks.is_empty() {
        <dt>"Stocks"</dt>
        <dd>
          <Stocks stocks={@stocks}/>
          <RinseNote plan={plan}/>
        </dd>
      }
      if not @solids.is_empty() {
        <dt>"Solids"</dt>
        <dd><Solids solids={@solids}/></dd>
      }
      if not @fills.is_empty() {
        <dt>"Flasks to fill"</dt>
        <dd>{@fills.map(words.fill_of).join(", ")}</dd>
        <dt>"Deionized water"</dt>
        <dd>"{words.liters(@water)}, and more for washing"</dd>
      }
    </dl>
  </section>
}

view Stocks(stocks: [Opened]) {
  <ul>
    for at, opened in stocks key at {
      <li>
        <span>{words.solution(opened.bottle.stock.strength, opened.chemical)}</span>
        " "
        <b>{words.volume(opened.bottle.needed())}</b>
      </li>
    }
  </ul>
}

view Solids(solids: [Preparation]) {
  <ul>
    for preparation in solids {
      used = preparation.jar_use else continue
      <li>
        <span>{words.exact_solid(used.jar, preparation.chemical)}</span> " "
        <b>{words.mass(used.needed)}</b>
      </li>
    }
  </ul>
}

view Job(step: Step, chemical: Chemical) {
  <li data-tint={chemical.tint.name}>
    <h4>
      <span><span class="drop"></span>{words.solution(step.strength, chemical)}</span>
      " "
      <span class="made">{words.volume(step.made)}</span>
    </h4>
    <div>
      for sentence in instructions.for_step(step, chemical) { <p>{sentence}</p> }
      if instructions.caution(step) is some(caution) { <p class="danger">{caution}</p> }
    </div>
    <span class="tick"></span>
  </li>
}
