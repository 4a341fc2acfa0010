// Where each milliliter of a solution goes, as a bar and as figures.
import ../rules/steps { Step }
import ../rules/units { Ml }
import ../words

table Share | label: Str {
  attempts  | "Attempts"
  rinsing   | "Rinsing"
  repeats   | "Repeats"
  dilutions | "Dilutions"
  left_over | "Left over"
}

fn Share.of(self, step: Step) -> Ml {
  match self {
    :attempts => step.demand.attempts
    :rinsing => step.demand.rinsing
    :repeats => step.demand.repeats
    :dilutions => step.kept_back()
    :left_over => step.left_over()
  }
}

// Every milliliter that's made is in just one share, and the dilutions' is the sheet's figure.
pub proof fn shares_add_up(step: Step) {
  require step.made > 0
  claim Share.all.sum(share => share.of(step)) == step.made
  claim Share.dilutions.of(step) == step.kept_back()
    and Share.left_over.of(step) == step.left_over()
}

fn Share.percent_of(self, step: Step) -> F64 {
  (100.0 * F64(@of(step)) / F64(step.made)).round_to(1)
}

pub view Shares(step: Step) {
  live shares = Share.all.filter(share => share.of(step) > 0)

  <div class="bar" aria-hidden="true">
    for share in @shares {
      <span class={share.name} style.width="{share.percent_of(step)}%"></span>
    }
  </div>
  <ul class="shares">
    for share in @shares {
      <li class={share.name}>
        <span>{share.label}</span> " " <b>{words.number(share.of(step))}</b>
      </li>
    }
  </ul>
}
