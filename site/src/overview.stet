// The exam's title and its main figures, which stay above every tab.
import ./rules/plan { Plan }
import ./rules/preparation { Preparation }
import ./rules/steps { Step }
import ./store
import ./words

pub view Overview() {
  <header class="overview screen-only">
    <input
      class="title"
      aria-label="Exam title"
      placeholder="Name this exam"
      value={store.exam.title}
      on.change={store.change(it => it.title = value.trim())}
    />
    if store.plan is some(plan) { <Figures plan={plan}/> }
  </header>
}

view Figures(plan: Plan) {
  live cost = plan.cost()
  live per_student = @cost.div(store.settings.students, :half_up)

  <dl>
    <div><dt>"Solutions"</dt><dd>"{plan.solutions().size}"</dd></div>
    <div><dt>"Volume"</dt><dd>{words.liters(plan.volume)}</dd></div>
    <div><dt>"Per student"</dt><dd>{words.money(@per_student, store.currency)}</dd></div>
    <div class="total">
      <dt>"To order"</dt><dd id="total">{words.money(@cost, store.currency)}</dd>
    </div>
  </dl>
}

pub view NoPlan() {
  <p class="alert danger" role="alert">
    <strong>"The figures are too large to work out."</strong>
    " Lower the students, the portions or the prices, and the plan will come back."
  </p>
}

// This is printed too, since an order or a sheet that lacks a solution mustn't look complete.
pub view Shortfalls(plan: Plan) {
  if not plan.is_complete() {
    <div class="alert danger shortfalls" role="alert">
      <strong>"Some solutions can't be made, so the order and the recipes leave them out."</strong>
      <ul>
        for preparation in plan.preparations {
          for step in preparation.unmade() key step.strength {
            <li>{explain(step, preparation)}</li>
          }
        }
      </ul>
    </div>
  }
}

fn explain(step: Step, preparation: Preparation) -> Text {
  chemical = preparation.chemical
  wanted = words.solution(step.strength, chemical)
  stocks = if chemical.stock_strengths().max() is some(strongest) {
    "the strongest stock on the shelf is only {words.strength(strongest, chemical)}"
  } else {
    "there's no stock on the shelf"
  }

  jar = chemical.jar else return "{wanted}: {stocks}."
  limit = words.strength(jar.dissolves_to, chemical)
  solid = if step.strength > jar.dissolves_to {
    "it's stronger than the jar dissolves to ({limit})"
  } else {
    "there'd be too little to weigh, even for {limit} in the largest flask"
  }

  "{wanted}: {solid}, and {stocks}."
}
