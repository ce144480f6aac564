// The choice between the full set and the lean one, with what each comes to.
import ./desk
import ./results/estimate { price_of }
import ./rules/plan { Plan }

pub view SetChoice() {
  <div class="screen-only">
    <div class="segmented" role="group" aria-label="Set of figures">
      <Offer id="full-set" label="Full set" plan={desk.plans.full}/>
      <Offer id="lean-set" label="Lean set" plan={desk.plans.lean}/>
    </div>
  </div>
}

view Offer(id: HtmlName, label: Str, plan: Plan) {
  <button
    aria-label={label}
    aria-describedby={id}
    aria-pressed={desk.job.is_lean == plan.is_lean}
    on.click={desk.change(job => job.is_lean = plan.is_lean)}
  >
    "{label} "
    <small id={id}>
      "{plan.figures.all.size.with_noun("figure", "figures")} for {price_of(plan)}"
    </small>
  </button>
}
