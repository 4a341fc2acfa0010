// The Preparation tab, which is the sheet for the technician to work from.
import ../printout { PrintButton, Printout, RinseNote }
import ../rules/plan { Plan }
import ../rules/shelf { Chemical }
import ../rules/steps { Step }
import ../store
import ../words
import ./benches { Benches }
import ./contents { BottleToFetch, JarToFetch }
import ./instructions

pub view Sheet(plan: Plan) {
  live jobs = contents.jobs(plan)

  <div class="lead">
    <p>"Work down the sheet. Each solution comes after the one that it's made from."</p>
    <PrintButton/>
  </div>
  <Printout title="Preparation sheet">
    if not @jobs.is_empty() {
      <Gather plan={plan}/>
      <section>
        <h3>"Make the solutions"</h3>
        <ol class="jobs">
          for at, job in @jobs key at { <Job step={job.step} chemical={job.chemical}/> }
        </ol>
      </section>
    }
    <Benches/>
  </Printout>
}

view Gather(plan: Plan) {
  live stocks = contents.bottles(plan).map(Amount.of_bottle)
  live solids = contents.jars(plan).map(Amount.of_jar)
  live fills = plan.fills()
  live water = plan.solutions().sum(step => step.water())

  <section>
    <h3>"Gather"</h3>
    <dl class="gather">
      if not @stocks.is_empty() {
        <dt>"Stocks"</dt>
        <dd>
          <Amounts amounts={@stocks}/>
          <RinseNote plan={plan}/>
        </dd>
      }
      if not @solids.is_empty() {
        <dt>"Solids"</dt>
        <dd><Amounts amounts={@solids}/></dd>
      }
      if not @fills.is_empty() {
        <dt>"Flasks to fill"</dt>
        <dd>{@fills.map(words.fill_of).join(", ")}</dd>
        <dt>"Deionized water"</dt>
        <dd>"{words.liters(@water)}, and more for washing"</dd>
      }
    </dl>
  </section>
}

// A line under Gather: what to fetch, and how much of it is needed.
data Amount { name: Text, needed: Text }

fn Amount.of_bottle(fetched: BottleToFetch) -> Amount {
  name = words.solution(fetched.bottle.stock.strength, fetched.chemical)
  Amount { name, needed: words.volume(fetched.bottle.needed()) }
}

fn Amount.of_jar(fetched: JarToFetch) -> Amount {
  name = words.exact_solid(fetched.used.jar, fetched.chemical)
  Amount { name, needed: words.mass(fetched.used.needed) }
}

view Amounts(amounts: [Amount]) {
  <ul>
    for at, amount in amounts key at {
      <li><span>{amount.name}</span> " " <b>{amount.needed}</b></li>
    }
  </ul>
}

view Job(step: Step, chemical: Chemical) {
  <li data-tint={chemical.tint.name}>
    <h4>
      <span><span class="drop"></span>{words.solution(step.strength, chemical)}</span>
      " "
      <span class="made">{words.volume(step.made)}</span>
    </h4>
    <div>
      for sentence in instructions.for_step(step, chemical) { <p>{sentence}</p> }
      if instructions.caution(step) is some(caution) { <p class="danger">{caution}</p> }
    </div>
    <span class="tick"></span>
  </li>
}
